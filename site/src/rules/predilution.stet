// Chooses how far to dilute a master mix's reagents beforehand, so that the mix can stay small.
// Everything here is a share, which is a fraction of the mix.

// A gentler dilution has too little diluent for `blend` to make that measurable.
const least_fold = 1.06

// This keeps a float's last digit from making a share that's just enough seem too little.
const slack = 1.0 - 1e-9

// `neat` has the share of each reagent's stock, and the rest is diluent. A reagent that gets a
// larger share here is to be diluted by as much, with some of that diluent. If one is still under
// `measurable`, there isn't enough diluent, and the mix has to be enlarged.
pub fn prediluted(neat: [F64], measurable: F64) -> List<F64> {
  enough = measurable * slack

  // Tenfold steps come first, since several mixes can then draw on the same intermediate.
  tenfold = neat.map(it => raised_tenfold(it, enough))
  if tenfold.sum() + enough <= 1.0 { tenfold } else { with_all_diluent(neat, thin_below: enough) }
}

fn raised_tenfold(share: F64, enough: F64) -> F64 {
  if share < enough { raised_tenfold(share * 10.0, enough) } else { share }
}

// The thin reagents take up all of the diluent, which leaves no drop of it to pipette. They end at
// one level, since the thinnest decides how large the mix has to be.
fn with_all_diluent(neat: [F64], thin_below: F64) -> List<F64> {
  thin = neat.filter(it => it < thin_below)
  thickest = thin.max() else return copy neat
  level = (1.0 - neat.sum() + thin.sum()) / F64(thin.size)
  if level < thickest * least_fold { return with_all_diluent(neat, thin_below: thickest) }
  neat.map(it => if it < thin_below { level } else { it })
}

expect prediluted([0.5, 0.25], 0.25) == [0.5, 0.25]
expect prediluted([0.5, 0.015625], 0.125) == [0.5, 0.15625]
expect prediluted([0.75, 0.0625], 0.125) == [0.75, 0.25]
expect prediluted([0.75, 0.0625, 0.03125], 0.25) == [0.75, 0.125, 0.125]
expect prediluted([0.75, 0.1875, 0.03125], 0.25) == [0.75, 0.1875, 0.0625]
expect prediluted([0.9375, 0.0625], 0.125) == [0.9375, 0.0625]
