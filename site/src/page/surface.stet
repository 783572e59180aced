// The canvas that shows the lake, and what the pointer does on it.
import browser
import extra/gestures
import ./camera
import ./painter
import ./session
import ./spyglass

pub type Tool = paint | look

// The left button's bit, among those that are down. A finger or a pen's tip counts as that one.
const left_button = 1

pub var tool = Tool.paint

var pointers = gestures.Pointers()

// The id of the pointer that's painting.
var brush_holder: Int? = none

// A press that has painted doesn't pick a bird too, though its stroke may end before it does.
var was_stroke = false

// What's let go while the tab is hidden is never reported.
task let_go_when_hidden {
  loop {
    await Window.wait_for(["visibilitychange"])
    if not Window.is_visible() {
      @pointers = gestures.Pointers()
      lift_brush()
    }
  }
}

pub fn pick_up(chosen: Tool) {
  @tool = chosen
  painter.leave()
}

// A second finger, another button or Shift moves the view, whichever tool is in hand.
fn press(event: PointerEvent) {
  // If this pointer seems to be down already, its release was missed.
  note_buttons(event, 0)
  @pointers.press(event)
  @was_stroke = @tool == :paint and @pointers.count() == 1 and event.button == 0 and not event.shift
  if @was_stroke {
    @brush_holder = event.id
    painter.press(event.x, event.y, event.touch)
  } else {
    drop_brush()
  }
}

// A release isn't reported while another button is down, and may be missed altogether. So each
// move, wherever it is on the page, is checked for the buttons that are really down.
pub fn check_buttons(event: PointerEvent) {
  pointer = browser.event_of(event.handle)?.as<MouseEvent>() else panic("it's a pointer's event")
  note_buttons(event, pointer.buttons)
}

fn note_buttons(event: PointerEvent, buttons: Int) {
  if buttons == 0 { @pointers.cancel(event) }
  if @brush_holder == event.id and (buttons & left_button) == 0 { lift_brush() }
}

fn move(event: PointerEvent) {
  check_buttons(event)
  if @pointers.move(event) is some(motion) and @brush_holder is none { camera.follow(motion) }
  if @brush_holder is some(holder) {
    if event.id != holder { return }
    painter.drag(event.x, event.y)
  }

  if @tool == :paint { painter.hover(event.x, event.y) }
}

fn lift(event: PointerEvent) {
  was_click = @pointers.lift(event)
  if @brush_holder == event.id {
    lift_brush()
  } else if was_click and not @was_stroke {
    spyglass.follow_nearest(camera.place_under(event.x, event.y))
  }
}

fn cancel(event: PointerEvent) {
  @pointers.cancel(event)
  if @brush_holder == event.id { drop_brush() }
}

fn lift_brush() {
  @brush_holder = none
  painter.lift()
}

fn drop_brush() {
  @brush_holder = none
  painter.cancel()
}

// The wheel may be over a panel, so this goes by the window's pixels.
pub fn turn_wheel(event: PointerEvent) {
  in_window = PointerEvent { ..event, x: event.client_x, y: event.client_y }
  camera.follow(gestures.wheel(in_window, always_zooms: true))
}

pub view Surface() {
  <canvas
    role="img"
    aria-label="A soda lake seen from above, with fifty thousand flamingos"
    class="tool-{@tool.name}"
    on.mount={session.show_on(element)}
    on.pointerdown={press(event)}
    on.pointermove={move(event)}
    on.pointerup={lift(event)}
    on.pointercancel={cancel(event)}
    on.pointerleave={painter.leave()}
    on.contextmenu={event.prevent_default()}
    on.wheel.prevent={turn_wheel(event)}
  ></canvas>
}
