// The canvas that shows the lake, and what the pointer does on it.
import browser
import extra/gestures
import ./camera
import ./session

var pointers = gestures.Pointers()

pub view Surface() {
  <canvas
    role="img"
    aria-label="A soda lake seen from above, with fifty thousand flamingos"
    on.mount={session.show_on(element)}
    on.pointerdown={@pointers.press(event)}
    on.pointermove={if @pointers.move(event) is some(motion) { camera.follow(motion) }}
    on.pointerup={@pointers.lift(event)}
    on.pointercancel={@pointers.cancel(event)}
    on.wheel.prevent={camera.follow(gestures.wheel(event, always_zooms: true))}
  ></canvas>
}
