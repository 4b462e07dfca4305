import ../rules/grid { Position }
import ../state/findings

// What the control check has against a well, if anything.
pub view ControlBadges(position: Position) {
  if findings.uncontrolled.has(position) { <span class="badge warning">"Lacks a control"</span> }
  if findings.unmatched.has(position) { <span class="badge warning">"Solvent unmatched"</span> }
}
