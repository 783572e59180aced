// The canvas that shows the lake, and what each pointer is doing: holding the brush, moving the
// view or picking a bird. What the brush does then is in painter.stet.
import browser
import extra/gestures
import ./camera
import ./painter { Ending }
import ./session
import ./spyglass

pub type Tool = paint | look

// Nothing is painted or picked from a panel that has no buttons. But the view moves as it does from
// the lake, so a pinch that has one finger there doesn't paint with the other.
pub type Area = lake | quiet_panel

// The left button's bit, among those that are down. A finger or a pen's tip counts as that one.
const left_button = 1

pub var tool = Tool.paint

var pointers = gestures.Pointers()

// A press picks no bird if it's on a panel, or if it was a stroke, which may end before it does.
var may_pick = false

// An area that hears a move names itself here, and the event then bubbles up to `move`.
var area_of_move: Area? = none

pub fn pick_up(chosen: Tool) {
  @tool = chosen
  painter.leave()
}

// A second finger, another button or Shift moves the view, whichever tool is in hand.
fn press(event: PointerEvent, area: Area) {
  // If this pointer seems to be down already, its release was missed.
  forget(event, :released)

  @pointers.press(event)
  takes_brush = @tool == :paint and @pointers.count() == 1 and event.button == 0 and not event.shift
  @may_pick = area == :lake and not takes_brush
  if takes_brush {
    painter.press(event.id, (event.x, event.y), is_on_lake: area == :lake, is_finger: event.touch)
  } else {
    painter.end_stroke(:interrupted)
  }
}

// The page passes on every move, wherever it is. A release isn't reported while another button is
// down, and may be missed altogether, so this first looks at which buttons are really down.
pub fn move(on_page: PointerEvent) {
  (event, area) = (in_window(on_page), @area_of_move.take())
  mouse = browser.event_of(event.handle)?.as<MouseEvent>() else panic("it's a pointer's event")
  if mouse.buttons == 0 {
    forget(event, :released)
  } else if painter.holder == event.id and (mouse.buttons & left_button) == 0 {
    painter.end_stroke(:released)
  }

  if area is none { return }

  // The view stays still while a pointer has the brush, and the brush follows only that one.
  if @pointers.move(event) is some(motion) and painter.holder is none { camera.follow(motion) }
  if painter.holder is some(holder) {
    if event.id != holder { return }
    painter.drag((event.x, event.y))
  }

  if @tool == :paint and area == :lake { painter.hover((event.x, event.y)) }
}

fn release(event: PointerEvent) {
  was_click = @pointers.lift(event)
  if painter.holder == event.id {
    painter.end_stroke(:released)
  } else if was_click and @may_pick {
    spyglass.follow_nearest(camera.place_under(event.x, event.y))
  }
}

// The pointer is no longer down, though the page didn't hear it let go.
fn forget(event: PointerEvent, ending: Ending) {
  @pointers.cancel(event)
  if painter.holder == event.id { painter.end_stroke(ending) }
}

// What's let go while the tab is hidden is never reported.
task let_go_when_hidden {
  loop {
    await Window.wait_for(["visibilitychange"])
    if not Window.is_visible() {
      @pointers = gestures.Pointers()
      painter.end_stroke(:released)
    }
  }
}

// An event's x and y are from the corner of its handler's element, and this page uses the window's.
fn in_window(event: PointerEvent) -> PointerEvent {
  PointerEvent { ..event, x: event.client_x, y: event.client_y }
}

// A pointer that's pressed here goes on being heard here, wherever it's dragged.
pub view PointerArea(area: Area, children: view(), ...div) {
  <div
    on.pointerdown={press(in_window(event), area)}
    on.pointermove={@area_of_move = area}
    on.pointerup={release(in_window(event))}
    on.pointercancel={forget(event, :interrupted)}
    on.contextmenu={event.prevent_default()}
    on.wheel.prevent={camera.follow(gestures.wheel(in_window(event), always_zooms: true))}
    ...
  >
    children()
  </div>
}

pub view Surface() {
  <PointerArea area={:lake} class="lake tool-{@tool.name}" on.pointerleave={painter.leave()}>
    <canvas
      role="img"
      aria-label="A soda lake seen from above, with fifty thousand flamingos"
      on.mount={session.show_on(element)}
    ></canvas>
  </PointerArea>
}
