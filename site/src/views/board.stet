// The board, where the wheel rolls and the player draws.
import browser
import page
import ../rules/closeness { free_gap }
import ../rules/rub
import ../rules/vector { Vector }
import ../state/game
import ../state/pen
import ../state/surface
import ../state/turtle
import ../state/wheel
import ./machine_picture { Afterimages, Dot, TrackPicture, WheelPicture }
import ./markers { DrawnFeatures, Verdicts }
import ./svg_text { moved_to, path_through }

live machine = game.round.puzzle.machine

fn press(event: PointerEvent) {
  if event.button != 0 { return }
  surface.set_size(event.width, event.height)
  pen.put_down(:pointer(event.id), surface.viewport.place_under(pixel_of(event)))
}

fn drag(event: PointerEvent) {
  surface.set_size(event.width, event.height)
  pen.hover_at(surface.viewport.place_under(pixel_of(event)))
  if pen.held is none { return }
  for pixel in pixels_passed(event) {
    pen.move_to(:pointer(event.id), surface.viewport.place_under(pixel))
  }
}

// Unlike a pointer's event, a key's doesn't come with the board's size.
fn steer(event: KeyEvent) {
  box = page.rect("#board") else panic("the board has the keys")
  surface.set_size(box.width, box.height)
  turtle.press(event)
}

fn pixel_of(event: PointerEvent) -> Vector { Vector { x: event.x, y: event.y } }

// A browser sends one move for each frame. Without the places in between, a quick curve would come
// out with corners.
fn pixels_passed(event: PointerEvent) -> List<Vector> {
  last = pixel_of(event)
  corner = Vector { x: event.client_x, y: event.client_y } - last
  move = browser.event_of(event.handle)?.as<browser.PointerEvent>() else return [last]
  passed = move.get_coalesced_events() catch _ { return [last] }
  passed.map(it => Vector { x: it.client_x, y: it.client_y } - corner) + [last]
}

pub view Board() {
  live verb = if game.round.is_erasing { "rubs" } else { "draws" }

  <div class="stage" class.closed={@machine.arrangement.track.is_closed()}>
    <svg
      id="board"
      class.open={game.round.is_open()}
      viewBox={surface.frame.view_box()}
      role="application"
      aria-label="Drawing board. The up arrow {@verb}, left and right steer, and R rolls the wheel."
      tabindex="0"
      on.keydown={steer(event)}
      on.blur={pen.lift()}
      // A menu would swallow the release, and leave the pen stuck down.
      on.contextmenu={if pen.held is not none { event.prevent_default() }}
      on.pointerdown={press(event)}
      on.pointermove={drag(event)}
      on.pointerup={pen.let_go(:pointer(event.id))}
      on.pointercancel={pen.let_go(:pointer(event.id))}
      on.pointerleave={pen.hover_at(none)}
    >
      <TrackPicture machine={@machine}/>
      if game.phase != :sketching {
        <Afterimages machine={@machine} until_step={wheel.traced_step}/>
      }
      <WheelPicture machine={@machine} step={wheel.step}/>
      <Ink/>
      <Trail/>
      if game.phase == :sketching { <DrawnFeatures features={game.drawn_features}/> }
      if game.phase == :marked and game.round.report is some(report) and report.has_enough_ink {
        <Verdicts report={report}/>
      }
      <Dot machine={@machine} step={wheel.step}/>
      if pen.eraser_place is some(place) {
        <circle class="eraser" r={rub.reach} transform={moved_to(place)}/>
      }
      if game.phase == :sketching and turtle.shown is some(nib) {
        <path
          class="nib"
          d="M0 -13L8 8L0 3L-8 8Z"
          transform={moved_to(nib.place, angle: nib.heading)}
        />
      }
    </svg>
    if game.round.sketch.is_empty() and pen.held is none {
      <p class="hint">"Draw where the dot will go."</p>
    } else if game.phase != :sketching {
      <ul class="legend">
        <li class="yours">"Your sketch"</li><li class="true">"The real path"</li>
      </ul>
    }
  </div>
}

// The glow is just as wide as the band in which ink gets full credit.
view Trail() {
  live curve = path_through(game.round.puzzle.trail_to(wheel.traced_step))

  <path class="glow" stroke-width={2 * free_gap} d={@curve}/>
  <path class="truth" d={@curve}/>
}

view Ink() {
  for i, ink in pen.shown_sketch key i {
    <path
      class="ink"
      class.too-quick={ink.is_too_quick and game.round.is_open()}
      d={path_through(ink.stroke.places())}
    />
  }
  if pen.held is some((_, :drawing(stroke, _))) {
    <path class="ink" d={path_through(stroke.places())}/>
  }
}
