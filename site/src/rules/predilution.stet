// Chooses how far to dilute a master mix's reagents beforehand, so that the mix can stay small.
// Everything here is a share, which is a fraction of the mix.

// Round folds let many mixes draw on one intermediate. The first of these lists that fits is used,
// since a steeper fold takes less stock. Tenfold steps go with any of them.
const round_folds: List<List<F64>> = [
  [],
  [5.0],
  [2.0, 5.0],
  [1.1, 1.25, 1.5, 2.0, 2.5, 3.0, 4.0, 5.0, 6.0, 8.0],
]

// A gentler dilution has too little diluent for `blend` to make that measurable.
const least_fold = 1.06

// This keeps a float's last digit from making a share that's just enough seem too little.
const slack = 1.0 - 1e-9

// `neat` has the share of each reagent's stock, and the rest is diluent. A reagent that gets a
// larger share here is to be diluted by as much, with some of that diluent. If one is still under
// `measurable`, there isn't enough diluent, and the mix has to be enlarged.
pub fn prediluted(neat: [F64], measurable: F64) -> List<F64> {
  enough = measurable * slack
  for folds in round_folds {
    var shares = neat.map(it => raised(it, enough, folds))
    diluent = 1.0 - shares.sum()
    if diluent < slack - 1.0 { continue }

    // If what's left of the diluent is too little to pipette, one of the dilutions takes that too.
    if diluent < enough and neat.find_where(it => it < enough) is some(thin) {
      shares[thin] += diluent
    }

    return shares
  }

  with_all_diluent(neat, thin_below: enough)
}

// As `prediluted`, where the share `solvent` of the mix is to be added solvent. That can dilute a
// reagent that `carries` some, but the others have to make do with the rest of the diluent.
pub fn prediluted_beside(solvent: F64, neat: [F64], carries: [Bool], measurable: F64) -> List<F64> {
  shares = prediluted(neat, measurable)
  kept = List.filled_by(neat.size, i => if carries[i] { neat[i] } else { shares[i] })
  if solvent <= 0.0 or solvent <= 1.0 - kept.sum() { return shares }

  // The solvent's share is set aside first, in the reagents that need diluting anyway if it can be.
  takes = List.filled_by(neat.size, i => carries[i] and neat[i] < measurable * slack)
  takers = takes.count(it => it)
  if takers == 0 { return prediluted(neat + [solvent], measurable)[..neat.size] }
  prediluted(
    List.filled_by(neat.size, i => neat[i] + if takes[i] { solvent / F64(takers) } else { 0.0 }),
    measurable,
  )
}

// Takes the least of `folds` that serves, after as many tenfold steps as that needs.
fn raised(share: F64, enough: F64, folds: [F64]) -> F64 {
  if share >= enough { return share }
  raised(share * (folds.first_where(it => share * it >= enough) else 10.0), enough, folds)
}

// The thin reagents take up all of the diluent, which leaves no drop of it to pipette. They end at
// one level, since the thinnest decides how large the mix has to be.
fn with_all_diluent(neat: [F64], thin_below: F64) -> List<F64> {
  thin = neat.filter(it => it < thin_below)
  thickest = thin.max() else return copy neat
  level = (1.0 - neat.sum() + thin.sum()) / F64(thin.size)
  if level < thickest * least_fold { return with_all_diluent(neat, thin_below: thickest) }
  neat.map(it => if it < thin_below { level } else { it })
}

expect prediluted([0.5, 0.25], 0.25) == [0.5, 0.25]
expect prediluted([0.5, 0.015625], 0.125) == [0.5, 0.15625]
expect prediluted([0.75, 0.0625], 0.125) == [0.75, 0.125]
expect prediluted([0.75, 0.0625], 0.1875) == [0.75, 0.25]
expect prediluted([0.75, 0.0625, 0.03125], 0.25) == [0.75, 0.125, 0.125]
expect prediluted([0.75, 0.1875, 0.03125], 0.25) == [0.75, 0.1875, 0.0625]
expect prediluted([0.9375, 0.0625], 0.125) == [0.9375, 0.0625]

expect prediluted_beside(0.125, [0.75, 0.0625], [false, true], 0.1875) == [0.75, 0.25]
expect prediluted_beside(0.125, [0.75, 0.0625], [true, false], 0.1875) == [0.75, 0.125]

expect prediluted_beside(0.1875, [0.5, 0.0625, 0.0625], [false, true, false], 0.25)
  == [0.5, 0.25, 0.25]
