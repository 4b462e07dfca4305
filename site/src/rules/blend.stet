// Turns the proportions of a mixture into volumes that a pipette can be set to.
import ./volume { Microliters }

// A mixture that's less diluent than this isn't scaled up to make that measurable, since it would
// take too much stock. Its step gets a warning instead.
pub const least_diluent_share = 0.05

// This keeps a float's last digit from pushing an exact volume up to the next setting.
const slack = 0.0001

pub data Blend { parts: List<Microliters>, diluent: Microliters }

// `shares` are fractions of the whole, and the rest is diluent. It makes at least `at_least`, and
// more if that's what it takes for each part to reach `smallest`.
pub fn blend(shares: [F64], at_least: Microliters, smallest: Microliters) -> Blend {
  thinnest = shares.min() else panic("a blend has no parts")
  diluent_share = max(1.0 - shares.sum(), 0.0)

  var total = max(F64(at_least.units), F64(smallest.units) / thinnest)
  if diluent_share >= least_diluent_share {
    total = max(total, F64(smallest.units) / diluent_share)
  }

  // Rounding matters most for the smallest part, so that's chosen first, and the rest follow it.
  total = F64(convenient(total * thinnest).units) / thinnest
  Blend { parts: shares.map(it => precise(total * it)), diluent: precise(total * diluent_share) }
}

// A round number that's at least this many hundredths of a microliter.
fn convenient(hundredths: F64) -> Microliters {
  round_up(
    hundredths,
    if hundredths < 2000.0 { 0.1 } else if hundredths < 20_000.0 { 1 } else { 5 },
  )
}

// Keeps four figures or so.
fn precise(hundredths: F64) -> Microliters {
  round_up(
    hundredths,
    if hundredths < 10_000.0 { 0.01 } else if hundredths < 100_000.0 { 0.1 } else { 1 },
  )
}

fn round_up(hundredths: F64, notch: Microliters) -> Microliters {
  notches = ((hundredths - slack) / F64(notch.units)).ceil()
  notch * (notches.to_int() else panic("a volume is out of range"))
}

expect blend([1.0 / 3.0], 82.5, 1) == Blend { parts: [28], diluent: 56 }
expect blend([0.1], 20, 5) == Blend { parts: [5], diluent: 45 }
expect blend([0.8], 20, 10) == Blend { parts: [40], diluent: 10 }
expect blend([0.99], 20, 1) == Blend { parts: [19.8], diluent: 0.2 }
expect blend([0.25, 0.75], 110, 1) == Blend { parts: [28, 84], diluent: 0 }
