// How deeply each dose is colored.
import ./liquid { LiquidId }
import ./well { Dose, Well }

const palest = 0.14

// The logarithms of each liquid's weakest and strongest concentration on the plate.
pub type Shading { spans: Map<LiquidId, (F64, F64)> }

pub fn Shading.new(wells: [Well]) -> Shading {
  var spans = Map<LiquidId, (F64, F64)>()
  for dose in wells.flat_map(it => it.doses()) {
    logarithm = dose.concentration.to_float().ln()
    (low, high) = spans.get(dose.liquid) else (logarithm, logarithm)
    spans[dose.liquid] = (min(low, logarithm), max(high, logarithm))
  }

  Shading { spans }
}

// The scale is logarithmic, so that a dilution series fades evenly.
pub fn Shading.opacity(self, dose: Dose) -> F64 {
  (low, high) = @spans.get(dose.liquid) else return 1.0
  if low == high { return 1.0 }
  depth = (dose.concentration.to_float().ln() - low) / (high - low)
  (palest + (1.0 - palest) * depth).round_to(2)
}
