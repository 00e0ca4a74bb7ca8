// Draws a track and its wheel. Both have notches the same distance apart, which can be seen to
// meet.
import math { tau }
import ../rules/arrangement { rim }
import ../rules/machine { Machine }
import ./svg_text { moved_to, path_through }

const notches_per_size = 12
const spoke_count = 6
const afterimage_count = 60

// The ground goes on this far to each side, to fill even a very wide window.
const ground_margin = 900.0

fn notch_gap(machine: Machine) -> F64 {
  wheel_size = machine.arrangement.track.ratio()?.wheel else 1
  tau * machine.wheel_radius / F64(wheel_size * notches_per_size)
}

fn notches(machine: Machine) -> Text { "2 {notch_gap(machine) - 2.0}" }

pub view TrackPicture(machine: Machine) {
  live radius = machine.track_radius

  match machine.arrangement.track {
    :road(_) | :hills(_, _) => <Ground machine={machine}/>
    :ring(_) => <circle class="ring-wall" r={@radius + 9.0}/>
    :wheel(_) | :peg(_) => {
      <circle class="earth" r={@radius}/>
      <path class="screw" d="M-7 0H7M0 -7V7"/>
    }
  }
  if machine.arrangement.track.is_closed() {
    <circle class="track" r={@radius}/>
    <circle class="track notches" r={@radius} stroke-dasharray={notches(machine)}/>
  }
}

// It begins a whole number of notches before the start, so that they line up with the wheel's.
fn ground_path(machine: Machine) -> Text {
  from = -(ground_margin / notch_gap(machine)).round() * notch_gap(machine)
  path_through(List.filled_by(450, i => machine.ground_at(from + 6.0 * F64(i)).place))
}

view Ground(machine: Machine) {
  live surface = ground_path(machine)
  live finish = machine.pose_at(machine.arrangement.track.last_step())

  <path class="earth" d="{@surface}V2000H-1400Z"/>
  <path class="track" d={@surface}/>
  <path class="track notches" d={@surface} stroke-dasharray={notches(machine)}/>
  <circle class="finish" transform={moved_to(@finish.hub)} r={machine.wheel_radius}/>
  <text class="sign" transform={moved_to(machine.pose_at(0).contact)} y="34">"start"</text>
  <text class="sign" transform={moved_to(@finish.contact)} y="34">"finish"</text>
}

pub view WheelPicture(machine: Machine, step: Int) {
  live pose = machine.pose_at(step)
  live radius = machine.wheel_radius

  <g class="wheel" transform={moved_to(@pose.hub, angle: @pose.spin)}>
    for spoke in 0..spoke_count {
      <line class="spoke" y2={@radius} transform="rotate({360 * spoke / spoke_count})"/>
    }
    <circle class="tire" r={@radius}/>
    <circle class="notches" r={@radius} stroke-dasharray={notches(machine)}/>
    <circle class="hub" r="5"/>
  </g>
  <path
    class="arm"
    class.beyond={machine.arrangement.reach > rim}
    d={path_through([@pose.hub, @pose.dot])}
  />
}

// The dot's arm as a strobe light would have caught it, which shows where the dot is slow.
pub view Afterimages(machine: Machine, until_step: Int) {
  live interval = machine.arrangement.track.last_step() / afterimage_count

  for i in 0..until_step / @interval {
    pose = machine.pose_at(i * @interval)
    <path class="afterimage" d={path_through([pose.hub, pose.dot])}/>
  }
}

pub view Dot(machine: Machine, step: Int) {
  <g class="dot" transform={moved_to(machine.pose_at(step).dot)}>
    <circle class="halo" r="17"/>
    <circle r="8"/>
  </g>
}
