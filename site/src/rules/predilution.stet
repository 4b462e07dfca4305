// Chooses how far to dilute a master mix's reagents beforehand, so that the mix can stay small.
// Everything here is a share, which is a fraction of the mix. A floor is a share that all the
// thinner reagents are raised to.
import ./blend { least_diluent_share }

// Round folds let many mixes draw on one intermediate. The first of these lists that fits is used,
// since a steeper fold takes less stock. Tenfold steps go with any of them.
const round_folds: List<List<F64>> = [
  [],
  [5.0],
  [2.0, 5.0],
  [1.1, 1.25, 1.5, 2.0, 2.5, 3.0, 4.0, 5.0, 6.0, 8.0],
]

// A gentler dilution has too little diluent for `blend` to make that measurable.
const least_fold = 1.06

// This keeps a float's last digit from making a share that's just enough seem too little.
const slack = 1.0 - 1e-9

// `neat` has the share of each reagent's stock, and the rest is diluent. A reagent that gets a
// larger share here is to be diluted by as much, with some of that diluent. If one is still under
// `measurable`, there isn't enough diluent, and the mix has to be enlarged.
pub fn prediluted(neat: [F64], measurable: F64) -> List<F64> {
  enough = measurable * slack
  for folds in round_folds {
    var shares = neat.map(it => raised(it, enough, folds))
    diluent = 1.0 - shares.sum()
    if diluent < slack - 1.0 { continue }

    // If what's left of the diluent is too little to pipette, one of the dilutions takes that too.
    if diluent < enough and neat.find_where(it => it < enough) is some(thin) {
      shares[thin] += diluent
    }

    return shares
  }

  with_all_diluent(neat, thin_below: enough)
}

// As `prediluted`, where the share `solvent` of the mix is to be added solvent. That can dilute a
// reagent that `carries` some, but the others have to make do with the rest of the diluent.
pub fn prediluted_beside(solvent: F64, neat: [F64], carries: [Bool], measurable: F64) -> List<F64> {
  shares = prediluted(neat, measurable)
  kept = List.filled_by(neat.size, i => if carries[i] { neat[i] } else { shares[i] })
  if solvent <= 0.0 or solvent <= 1.0 - kept.sum() { return shares }

  // The mix is sized by its least part, and by its diluent unless that's too little to count.
  apart = with_solvent_set_aside(solvent, neat, carries, measurable)
  diluent = 1.0 - apart.sum()
  least = (if diluent >= least_diluent_share { apart + [diluent] } else { copy apart }).min()
    else panic("a mix has no reagents")

  // Setting the solvent aside lets more mixes share their intermediates, so it's given up only for
  // a mix that's clearly smaller.
  floor = min(highest_floor_beside(solvent, neat, carries), measurable)
  if floor <= least * least_fold { apart } else { with_rest_in_carrier(neat, carries, floor) }
}

// The solvent's share is set aside first, in the reagents that need diluting anyway if it can be.
fn with_solvent_set_aside(
  solvent: F64,
  neat: [F64],
  carries: [Bool],
  measurable: F64,
) -> List<F64> {
  takes = List.filled_by(neat.size, i => carries[i] and neat[i] < measurable * slack)
  takers = takes.count(it => it)
  if takers == 0 { return prediluted(neat + [solvent], measurable)[..neat.size] }
  prediluted(
    List.filled_by(neat.size, i => neat[i] + if takes[i] { solvent / F64(takers) } else { 0.0 }),
    measurable,
  )
}

// The highest share that every reagent can be raised to, if the solvent all goes in with those that
// carry some. They have to be left room for it, and for a dilution that isn't too gentle.
fn highest_floor_beside(solvent: F64, neat: [F64], carries: [Bool]) -> F64 {
  var carriers = List<F64>(), others = List<F64>()
  for index, share in neat {
    if carries[index] { carriers.push(share) } else { others.push(share) }
  }

  thinnest = carriers.min() else panic("solvent is added to a mix that carries none")
  (free, gentlest) = (1.0 - neat.sum(), thinnest * (least_fold - 1.0))
  if free < gentlest { return 0.0 }

  // The solvent's share is rounded, so where it just fills the mix it may be a hair over.
  spare = max(free - max(solvent, gentlest), 0.0)
  min(highest_floor(neat, free), highest_floor(others, free: spare))
}

// How high the thinnest of these can be raised, if `free` is divided between them.
fn highest_floor(shares: [F64], free: F64) -> F64 {
  rising = shares.sorted()
  List.filled_by(rising.size, i => (rising[..i + 1].sum() + free) / F64(i + 1)).min() else 1.0
}

// Raises the thin reagents to `floor`. The thinnest one that carries solvent takes all that's left.
fn with_rest_in_carrier(neat: [F64], carries: [Bool], floor: F64) -> List<F64> {
  var shares = neat.map(it => if it * least_fold <= floor { floor } else { it })
  taker = List.filled_by(neat.size, i => i).filter(i => carries[i]).min_by(i => neat[i])
    else panic("solvent is added to a mix that carries none")
  shares[taker] += 1.0 - shares.sum()
  shares
}

// Takes the least of `folds` that serves, after as many tenfold steps as that needs.
fn raised(share: F64, enough: F64, folds: [F64]) -> F64 {
  if share >= enough { return share }
  raised(share * (folds.first_where(it => share * it >= enough) else 10.0), enough, folds)
}

// The thin reagents take up all of the diluent, which leaves no drop of it to pipette. They end at
// one floor, since the thinnest decides how large the mix has to be.
fn with_all_diluent(neat: [F64], thin_below: F64) -> List<F64> {
  thin = neat.filter(it => it < thin_below)
  thickest = thin.max() else return copy neat
  floor = (1.0 - neat.sum() + thin.sum()) / F64(thin.size)
  if floor < thickest * least_fold { return with_all_diluent(neat, thin_below: thickest) }
  neat.map(it => if it < thin_below { floor } else { it })
}

expect prediluted([0.5, 0.25], 0.25) == [0.5, 0.25]
expect prediluted([0.5, 0.015625], 0.125) == [0.5, 0.15625]
expect prediluted([0.75, 0.0625], 0.125) == [0.75, 0.125]
expect prediluted([0.75, 0.0625], 0.1875) == [0.75, 0.25]
expect prediluted([0.75, 0.0625, 0.03125], 0.25) == [0.75, 0.125, 0.125]
expect prediluted([0.75, 0.1875, 0.03125], 0.25) == [0.75, 0.1875, 0.0625]
expect prediluted([0.9375, 0.0625], 0.125) == [0.9375, 0.0625]

expect prediluted_beside(0.125, [0.75, 0.0625], [false, true], 0.1875) == [0.75, 0.25]
expect prediluted_beside(0.125, [0.75, 0.0625], [true, false], 0.1875) == [0.75, 0.125]

expect prediluted_beside(0.1875, [0.5, 0.0625, 0.0625], [false, true, false], 0.25)
  == [0.5, 0.25, 0.25]
