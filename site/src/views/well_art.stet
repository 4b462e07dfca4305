// One well. Its sample is a disc, its reagents share the rim, and its control is a square.
import ../rules/experiment { Experiment }
import ../rules/liquid { LiquidId }
import ../rules/shading { Shading }
import ../rules/well { Dose, Well }

const rim_radius = 16.6
const rim_length = rim_radius * 6.283185
const rim_gap = 2.0

// The number in the well is the concentration of `labeled`, or else that of its sample.
pub view WellArt(experiment: Experiment, well: Well, shading: Shading, labeled: LiquidId? = none) {
  live number = if labeled is some(id) {
    well.concentration_of(id)
  } else {
    well.sample?.concentration
  }

  <svg viewBox="-20 -20 40 40" aria-hidden="true">
    <circle class="hollow" r="17.5"/>
    if well.sample is some(dose) {
      <circle
        class="sample"
        r="14.2"
        fill={experiment.liquid(dose.liquid).color.css}
        fill-opacity={shading.opacity(dose)}
      />
    }
    <Rim experiment={experiment} doses={well.reagent_doses()} shading={shading}/>
    if well.control is some(dose) {
      control = experiment.liquid(dose.liquid)
      <g class="control" class.aside={@number is not none or well.sample is not none}>
        <rect
          x="-10"
          y="-10"
          width="20"
          height="20"
          rx="5"
          fill={control.color.css}
          fill-opacity={shading.opacity(dose)}
        />
        <text>{control.role.sign}</text>
      </g>
    }
    if @number is some(number) { <text class="strength">{number.short_text()}</text> }
  </svg>
}

view Rim(experiment: Experiment, doses: [Dose], shading: Shading) {
  for index, dose in doses {
    arc = rim_length / F64(doses.size)
    gap = if doses.size == 1 { 0.0 } else { rim_gap }
    <circle
      class="reagent"
      r={rim_radius}
      stroke={experiment.liquid(dose.liquid).color.css}
      stroke-opacity={0.25 + 0.75 * shading.opacity(dose)}
      stroke-dasharray="{arc - gap} {rim_length}"
      stroke-dashoffset={-(arc * F64(index) + gap / 2.0)}
    />
  }
}
