// The blooms, which the ledger keeps in square cells and this draws as swirls.
import gpu
import graphics as g
import shading { Rgba, Vec2, noise, rgba, sin, smoothstep, sqrt, srgb, transparent, vec2 }
import ../life/lake { noise_2d }
import ../rules/counts { columns, rows }
import ../rules/pigment { Ledger, thickest_algae }
import ./lens { Lens }

const thin = srgb(0x238a68)
const thick = srgb(0x075230)
const scum = srgb(0x6fc456)

// A texture with a pixel for each cell, whose red is its algae and whose green is its litter.
pub fn new_map() -> g.Texture { g.create_writable_texture(columns, rows) }

pub fn refresh_map(map: g.Texture, ledger: Ledger) {
  algae = gpu.Buffer.of(ledger.algae.map(units => F32(units)))
  litter = gpu.Buffer.of(ledger.litter.map(units => F32(units)))
  map.fill((column, row) => {
    cell = row * columns + column
    (growing, lying) = (try algae.items().get(cell), try litter.items().get(cell))
    rgba(growing / thickest_algae, min(lying / 1_500, 1), 0, 1)
  })
}

pub fn draw(edit pass: g.RenderPass, map: g.Texture, lens: Lens) {
  pass.fill_with_alpha(:alpha, pixel => {
    at = pixel.position_2d()
    eddy = noise_2d(at / 26 + vec2(lens.time * 0.04, 0))
    density = map.sample((at + eddy * 13) / lake.size).r
    if density < 0.002 { transparent } else { bloom(at + eddy * 34, sqrt(density), lens) }
  })
}

// The wind combs a bloom into pale threads.
fn bloom(stirred: Vec2, richness: F32, lens: Lens) -> Rgba {
  grain = (noise(stirred / 1.7) + noise(stirred * 2.5) * 0.4) * lens.detail()
  marbling = noise(stirred / 30) * 40 + noise(stirred / 6) * 4 + grain * 2.2 + richness * 9
  threads = smoothstep(0.1, 1, sin(marbling - lens.time * 0.4))
  color = thin.mix(thick, smoothstep(0.25, 0.8, richness)).mix(scum, threads * richness * 0.28)
  color.with_alpha(smoothstep(0.05, 0.5, richness * (0.8 + threads * 0.4)) * 0.94)
}
