// The canvas that shows the lake, and what the pointer does on it.
import browser
import extra/gestures
import ./camera
import ./painter
import ./session
import ./spyglass

pub type Tool = paint | look

// The left button's bit, among those that are down. A finger or a pen's tip counts as that one.
const left_button = 1

pub var tool = Tool.paint

var pointers = gestures.Pointers()

// The id of the pointer that has the brush. It doesn't move the view, even if it can't paint.
var brush_holder: Int? = none

// A press picks no bird if it's on a panel, or if it was a stroke, which may end before it does.
var may_pick = false

// What's let go while the tab is hidden is never reported.
task let_go_when_hidden {
  loop {
    await Window.wait_for(["visibilitychange"])
    if not Window.is_visible() {
      @pointers = gestures.Pointers()
      lift_brush()
    }
  }
}

pub fn pick_up(chosen: Tool) {
  @tool = chosen
  painter.leave()
}

// A second finger, another button or Shift moves the view, whichever tool is in hand.
fn press(event: PointerEvent, is_on_lake: Bool) {
  // If this pointer seems to be down already, its release was missed.
  note_buttons(event, 0)
  @pointers.press(event)
  takes_brush = @tool == :paint and @pointers.count() == 1 and event.button == 0 and not event.shift
  @may_pick = is_on_lake and not takes_brush
  if takes_brush {
    @brush_holder = event.id
    if is_on_lake { painter.press(event.x, event.y, event.touch) }
  } else {
    drop_brush()
  }
}

// A release isn't reported while another button is down, and may be missed altogether. So each
// move, wherever it is on the page, is checked for the buttons that are really down.
pub fn check_buttons(event: PointerEvent) {
  pointer = browser.event_of(event.handle)?.as<MouseEvent>() else panic("it's a pointer's event")
  note_buttons(event, pointer.buttons)
}

fn note_buttons(event: PointerEvent, buttons: Int) {
  if buttons == 0 { @pointers.cancel(event) }
  if @brush_holder == event.id and (buttons & left_button) == 0 { lift_brush() }
}

fn move(event: PointerEvent, is_on_lake: Bool) {
  check_buttons(event)
  if @pointers.move(event) is some(motion) and @brush_holder is none { camera.follow(motion) }
  if @brush_holder is some(holder) {
    if event.id != holder { return }
    painter.drag(event.x, event.y)
  }

  if @tool == :paint and is_on_lake { painter.hover(event.x, event.y) }
}

fn lift(event: PointerEvent) {
  was_click = @pointers.lift(event)
  if @brush_holder == event.id {
    lift_brush()
  } else if was_click and @may_pick {
    spyglass.follow_nearest(camera.place_under(event.x, event.y))
  }
}

fn cancel(event: PointerEvent) {
  @pointers.cancel(event)
  if @brush_holder == event.id { drop_brush() }
}

fn lift_brush() {
  @brush_holder = none
  painter.lift()
}

fn drop_brush() {
  @brush_holder = none
  painter.cancel()
}

fn turn_wheel(event: PointerEvent) { camera.follow(gestures.wheel(event, always_zooms: true)) }

pub view Surface() {
  <canvas
    role="img"
    aria-label="A soda lake seen from above, with fifty thousand flamingos"
    class="tool-{@tool.name}"
    on.mount={session.show_on(element)}
    on.pointerdown={press(event, is_on_lake: true)}
    on.pointermove={move(event, is_on_lake: true)}
    on.pointerup={lift(event)}
    on.pointercancel={cancel(event)}
    on.pointerleave={painter.leave()}
    on.contextmenu={event.prevent_default()}
    on.wheel.prevent={turn_wheel(event)}
  ></canvas>
}

fn in_window(event: PointerEvent) -> PointerEvent {
  PointerEvent { ..event, x: event.client_x, y: event.client_y }
}

// A panel that has no buttons. Nothing is painted or picked from it, but the view moves as it does
// from the lake, so a pinch that has one finger here doesn't paint with the other.
pub view QuietPanel(children: view(), ...aside) {
  <aside
    on.pointerdown={press(in_window(event), is_on_lake: false)}
    on.pointermove={move(in_window(event), is_on_lake: false)}
    on.pointerup={lift(in_window(event))}
    on.pointercancel={cancel(event)}
    on.contextmenu={event.prevent_default()}
    on.wheel.prevent={turn_wheel(in_window(event))}
    ...
  >
    children()
  </aside>
}
