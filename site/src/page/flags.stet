// The grounds' flags. They lie over the canvas, so they're the same size at any zoom.
import shading { Vec2 }
import ../life/grounds { Flag, name_of }
import ./camera
import ./light
import ./poles { Flying, Planted }

// Pixels are counted from the map's corner, so they round the same way as the view is dragged.
fn hoisted(flags: [Flag]) -> List<Flying> {
  (left, top) = camera.point_of(Vec2.zero())
  planted = flags.map(flag => {
    (x, y) = camera.point_of(flag.at)
    Planted { flag, x: whole(x - left), y: whole(y - top), is_lit: light.lit == flag.number }
  })

  poles.hoist(planted, window_top: whole(-top)).sorted_by(flying => flying.foot.flag.number)
}

fn whole(pixels: F64) -> Int {
  pixels.round().to_int() else panic("the camera's points are finite")
}

pub view Flags(flags: [Flag]) {
  <div class="flags">
    for flying in hoisted(flags) key flying.foot.flag.number {
      flag = flying.foot.flag
      (x, y) = camera.point_of(flag.at)
      <div
        class="flag"
        class.is-lit={flying.foot.is_lit}
        class.hangs={flying.hangs}
        style.left="{x}px"
        style.top="{y}px"
        style.--pole="{flying.pole}px"
      >
        <span
          role="img"
          aria-label="{name_of(flag.number)}'s flag"
          style.width="{flying.foot.cloth_width()}px"
          style.line-height="{flying.foot.cloth_height()}px"
        >
          "{flag.number}"
        </span>
      </div>
    }
  </div>
}
