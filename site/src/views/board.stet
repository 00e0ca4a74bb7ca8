// The board, where the wheel rolls and the player draws.
import ../rules/frame { Frame }
import ../state/game
import ./machine_picture { Dot, TrackPicture, WheelPicture }
import ./svg_text { path_through }

pub view Board() {
  live machine = game.puzzle.machine
  live frame = Frame.around(@machine.arrangement.track)

  <div class="stage" class.closed={@machine.arrangement.track.is_closed()}>
    <svg id="board" viewBox={@frame.view_box()} role="img" aria-label="Drawing board">
      <TrackPicture machine={@machine}/>
      <WheelPicture machine={@machine} step={game.step}/>
      <path class="truth" d={path_through(game.puzzle.trail_to(game.traced_step))}/>
      <Dot machine={@machine} step={game.step}/>
    </svg>
  </div>
}
