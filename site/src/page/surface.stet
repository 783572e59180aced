// The canvas that shows the lake, and what the pointer does on it.
import browser
import extra/gestures
import ./camera
import ./painter
import ./session
import ./spyglass

pub type Tool = paint | look

pub var tool = Tool.paint

var pointers = gestures.Pointers()

// The id of the pointer that's painting.
var brush_holder: Int? = none

pub fn pick_up(chosen: Tool) {
  @tool = chosen
  painter.leave()
}

// A second finger, another button or Shift moves the view, whichever tool is in hand.
fn press(event: PointerEvent) {
  @pointers.press(event)
  if @tool == :paint and @pointers.count() == 1 and event.button == 0 and not event.shift {
    @brush_holder = event.id
    painter.press(event.x, event.y, event.touch)
  } else {
    drop_brush()
  }
}

fn move(event: PointerEvent) {
  if @pointers.move(event) is some(motion) and @brush_holder is none { camera.follow(motion) }
  if @brush_holder is some(holder) {
    if event.id != holder { return }
    painter.drag(event.x, event.y)
  }

  if @tool == :paint { painter.hover(event.x, event.y) }
}

fn lift(event: PointerEvent) {
  was_click = @pointers.lift(event)
  if @brush_holder == event.id {
    @brush_holder = none
    painter.lift()
  } else if was_click {
    spyglass.follow_nearest(camera.place_under(event.x, event.y))
  }
}

fn cancel(event: PointerEvent) {
  @pointers.cancel(event)
  if @brush_holder == event.id { drop_brush() }
}

fn drop_brush() {
  @brush_holder = none
  painter.cancel()
}

pub view Surface() {
  <canvas
    role="img"
    aria-label="A soda lake seen from above, with fifty thousand flamingos"
    class="tool-{@tool.name}"
    on.mount={session.show_on(element)}
    on.pointerdown={press(event)}
    on.pointermove={move(event)}
    on.pointerup={lift(event)}
    on.pointercancel={cancel(event)}
    on.pointerleave={painter.leave()}
    on.contextmenu={event.prevent_default()}
    on.wheel.prevent={camera.follow(gestures.wheel(event, always_zooms: true))}
  ></canvas>
}
