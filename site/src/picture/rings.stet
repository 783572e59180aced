// Thin circles that point something out.
import gpu
import graphics as g
import shading { Quad, Rgb, Vec2, abs, smoothstep }
import ./lens { Lens }

pub data Ring { center: Vec2, radius: F32, color: Rgb }

pub fn draw(edit pass: g.RenderPass, rings: [Ring], lens: Lens) {
  pass.draw_quads(
    gpu.Buffer.of(rings),
    :alpha,
    ring => Quad.square(ring.center, ring.radius + lens.pixel * 2),
    (pixel, ring) => {
      distance = abs((pixel.position_2d() - ring.center).length() - ring.radius) / lens.pixel
      ring.color.with_alpha(smoothstep(1.4, 0.4, distance) * 0.85)
    },
  )
}
