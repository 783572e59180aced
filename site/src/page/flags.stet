// The grounds' flags. They lie over the canvas, so they're the same size at any zoom.
import ../life/grounds { Flag, name_of }
import ./camera
import ./light

// A flag that's nearer than this to the top of the window hangs down, so that it isn't cut off.
const headroom = 40.0

pub view Flags(flags: [Flag]) {
  <div class="flags">
    for flag in flags key flag.number {
      (x, y) = camera.point_of(flag.at)
      <div
        class="flag"
        class.is-lit={light.lit == flag.number}
        class.hangs={y < headroom}
        style.left="{x}px"
        style.top="{y}px"
      >
        <span role="img" aria-label="{name_of(flag.number)}'s flag">"{flag.number}"</span>
      </div>
    }
  </div>
}
