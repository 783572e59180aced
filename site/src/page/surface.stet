// The canvas that shows the lake, and what the pointer does on it.
import browser
import extra/gestures
import ./camera
import ./painter
import ./session
import ./spyglass

pub type Tool = paint | look

pub var tool = Tool.paint

var pointers = gestures.Pointers()
var is_painting = false

pub fn pick_up(chosen: Tool) {
  @tool = chosen
  painter.leave()
}

// A second finger, another button or Shift moves the view, whichever tool is in hand.
fn press(event: PointerEvent) {
  @pointers.press(event)
  @is_painting =
    @tool == :paint and @pointers.count() == 1 and event.button == 0 and not event.shift
  if @is_painting { painter.press(event.x, event.y, event.touch) } else { painter.cancel() }
}

fn move(event: PointerEvent) {
  if @pointers.move(event) is some(motion) and not @is_painting { camera.follow(motion) }
  if @is_painting { painter.drag(event.x, event.y) }
  if @tool == :paint { painter.hover(event.x, event.y) }
}

fn lift(event: PointerEvent) {
  was_click = @pointers.lift(event)
  if was_click and not @is_painting {
    spyglass.follow_nearest(camera.place_under(event.x, event.y))
  }

  @is_painting = false
  painter.lift()
}

fn cancel(event: PointerEvent) {
  @pointers.cancel(event)
  @is_painting = false
  painter.cancel()
}

pub view Surface() {
  <canvas
    role="img"
    aria-label="A soda lake seen from above, with fifty thousand flamingos"
    class="tool-{@tool.name}"
    on.mount={session.show_on(element)}
    on.pointerdown={press(event)}
    on.pointermove={move(event)}
    on.pointerup={lift(event)}
    on.pointercancel={cancel(event)}
    on.pointerleave={painter.leave()}
    on.contextmenu={event.prevent_default()}
    on.wheel.prevent={camera.follow(gestures.wheel(event, always_zooms: true))}
  ></canvas>
}
