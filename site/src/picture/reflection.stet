// The color that bright birds cast on the water around them. From afar it joins them into a wash.
import graphics as g
import shading { Camera2d, Rgba, Vec2, exp, smoothstep, tanh, transparent, vec2 }
import ../life/lake { noise_2d }
import ../rules/counts { columns, rows }
import ./figures { Figure, Mirror }
import ./lens { Lens }
import ./plumage { plumage }

pub type Reflection { sharp: g.Texture, blurred: g.Texture }

pub fn Reflection.new() -> Reflection {
  Reflection {
    sharp: g.create_writable_texture(columns, rows),
    blurred: g.create_writable_texture(columns, rows),
  }
}

// Each bird on the ground adds its color to its cell's pixel, in proportion to its pigment. A
// dimmed one casts none.
pub fn Reflection.refresh(self, birds: Mirror<Figure>) {
  whole_map = Camera2d { top_left: Vec2.zero(), size: lake.size }
  @sharp.redraw(
    transparent,
    (edit pass) => pass.draw(
      :points,
      birds.items.size,
      1,
      :sum,
      (index, _) => {
        bird = try birds.items.items().get(index)
        if bird.track.last.altitude > 0 or bird.is_dimmed { return none }
        (whole_map.project(bird.track.last.at), bird.shade)
      },
      (_, shade, _) => plumage(50 + shade / 2).opaque() * (shade / 100),
    ),
  )

  @blurred.fill((column, row) => blur(@sharp, column, row))
}

fn blur(texture: g.Texture, column: Size, row: Size) -> Rgba {
  var sum = transparent
  for down in -2..=2 {
    for across in -2..=2 {
      weight = exp(F32(across * across + down * down) * -0.45) / 7
      sum += texture.load(column + across, row + down) * weight
    }
  }

  sum
}

pub fn Reflection.draw(self, edit pass: g.RenderPass, relief: g.Texture, lens: Lens) {
  pass.fill_with_alpha(:alpha, pixel => {
    at = pixel.position_2d()
    shimmer = noise_2d(at / 3 + vec2(lens.time * 0.5, 0)) * 5
    cast = @blurred.sample((at + shimmer) / lake.size)
    wetness = smoothstep(0, 0.05, relief.sample(at / lake.size).r)
    strength = tanh(cast.a * 0.25) * (0.17 - lens.detail() * 0.14) * wetness
    (cast.rgb() / max(cast.a, 0.001)).with_alpha(strength)
  })
}
