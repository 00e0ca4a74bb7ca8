// Points out loops and sharp points on the board. A loop gets a circle, and a sharp point a
// diamond.
import ../rules/features { Features }
import ../rules/marks { Report }
import ../rules/shape { Call }
import ./svg_text { moved_to }

type Kind = of_loop | of_sharp_point

view Outline(kind: Kind) {
  match kind {
    :of_loop => <circle r="13"/>
    :of_sharp_point => <path d="M0 -17L17 0L0 17L-17 0Z"/>
  }
}

pub view DrawnFeatures(features: Features) {
  for i, found in features.loops key i {
    <g class="seen" transform={moved_to(found.middle)}><Outline kind={:of_loop}/></g>
  }
  for i, tip in features.sharp_points key i {
    <g class="seen" transform={moved_to(tip)}><Outline kind={:of_sharp_point}/></g>
  }
}

pub view Verdicts(report: Report) {
  for i, call in report.loops key i { <Verdict call={call} kind={:of_loop}/> }
  for i, call in report.sharp_points key i { <Verdict call={call} kind={:of_sharp_point}/> }
}

view Verdict(call: Call, kind: Kind) {
  // An extra is often right beside a missed one, so their labels go on opposite sides.
  live is_at_edge = call.place.y.abs() > 270.0
  live is_label_above = if @is_at_edge { call.place.y > 0.0 } else { call.verdict == :extra }

  <g class="verdict is-{call.verdict.name}" transform={moved_to(call.place)}>
    <Outline kind={kind}/>
    <text y={if @is_label_above { -25 } else { 27 }}>
      {call.verdict.name}
    </text>
  </g>
}
