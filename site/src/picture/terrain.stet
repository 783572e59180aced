// The water, the soda flats around it, and the light that falls on both.
import graphics as g
import shading {
  Camera2d, Rgb, Vec2, abs, fract, noise, rgb, rgba, sin, smoothstep, srgb, transparent, vec2,
  white,
}
import ../life/lake { noise_2d }
import ./lens { Lens }

const deep_water = srgb(0x0a1c33)
const shelf_water = srgb(0x16455c)
const milky_water = srgb(0x3d7c88)
const soda = srgb(0xc9c3b8)
const wet_mud = srgb(0x3d3a40)
const rust = srgb(0x7d6250)
const scrub = srgb(0x403a3c)
const sky = srgb(0x8fb4d9)
const cloud_shadow = rgb(0.74, 0.76, 0.84)

// What never changes is worked out once. Red holds the depth, and green the swirls on the water.
pub fn survey() -> g.Texture {
  sampler = g.Sampler { repeats: false, mipmaps: false }
  g.create_texture_by_drawing(1280, 800, transparent, sampler: sampler, (edit pass) => {
    pass.camera = Camera2d { top_left: Vec2.zero(), size: lake.size }
    pass.fill_with_alpha(:replace, pixel => {
      at = pixel.position_2d()
      rgba(lake.depth_at(at), swirls(at), 0, 1)
    })
  })
}

// Noise that's looked up through other noise comes out stirred, like marbled paper.
fn swirls(at: Vec2) -> F32 {
  once = at / 190 + noise_2d(at / 160) * 1.7
  twice = once + noise_2d(once * 2.3) * 0.55
  noise(twice * 1.3) * 0.85 + noise(twice * 5) * 0.15
}

pub fn draw(edit pass: g.RenderPass, relief: g.Texture, lens: Lens) {
  pass.fill(pixel => {
    at = pixel.position_2d()
    ground = relief.sample(at / lake.size)
    depth = ground.r + (noise(at / 3.1) - 0.5) * 0.012
    wetness = smoothstep(0, 0.004 + lens.pixel * 0.012, depth)
    if wetness >= 1 { return water(at, depth, ground.g, lens) }
    land(at, -depth, lens).mix(milky_water.mix(soda, 0.12), wetness)
  })
}

fn water(at: Vec2, depth: F32, swirl: F32, lens: Lens) -> Rgb {
  shallows = milky_water.mix(shelf_water, smoothstep(-0.25, 0.55, depth + (swirl - 0.5) * depth))
  drop_off = smoothstep(0.92, 1.06, depth) * 0.45 + smoothstep(0.5, 1.6, depth) * 0.55
  streaks = smoothstep(0.55, 1, sin(swirl * 60 + lens.time * 0.1)) * smoothstep(0.4, 0.8, swirl)
  color = shallows.mix(deep_water, drop_off).mix(sky, streaks * 0.03)
  (color * (1 + ripples(at, lens) * 0.24)).mix(sky, crests(at, lens) * 0.045)
}

// From close by, the crests of the wavelets catch the sky.
fn crests(at: Vec2, lens: Lens) -> F32 {
  if lens.detail() <= 0 { return 0 }
  one = noise(at.rotate(vec2(0.9, 0.436)) * vec2(0.75, 0.3) + vec2(lens.time * 0.6, 0))
  other = noise(at.rotate(vec2(0.98, -0.2)) * vec2(1.1, 0.45) + vec2(lens.time * 0.35, 9))
  smoothstep(0.09, 0, abs(one - other)) * smoothstep(0.35, 0.8, one) * lens.detail()
}

// Gusts roughen the water in patches. The finest ripples are left out until they can be seen.
fn ripples(at: Vec2, lens: Lens) -> F32 {
  downwind = at.rotate(vec2(0.9, 0.436))
  gust = smoothstep(0.3, 0.9, noise(downwind / 120 + vec2(lens.time * 0.06, 0)))
  swell = noise(downwind * vec2(0.4, 0.13) + vec2(lens.time * 0.7, 0)) - 0.5
  fine = noise(downwind * vec2(2.2, 0.7) + vec2(lens.time * 1.3, swell)) - 0.5
  swell * (0.25 + gust) + fine * smoothstep(0.5, 0.1, lens.pixel) * 0.7
}

// The islands are bare mud with a rim of soda, so that pale birds stand out on them.
fn land(at: Vec2, height: F32, lens: Lens) -> Rgb {
  rough = roughness(at)
  inland = -lake.distance_from_shore(at)
  color = if inland > -40 {
    mainland(at, max(inland, min(height * 100, 12)), rough)
  } else {
    wet_mud.mix(soda, smoothstep(0.09, 0, height + (rough - 0.5) * 0.25) * 0.2)
  }

  color * (0.7 + rough * 0.6) * (1 - cracks(at, lens) * 0.25)
}

// The lake has shrunk many times, and each old shore has left a line of soda.
fn mainland(at: Vec2, inland: F32, rough: F32) -> Rgb {
  height = inland * (0.35 + noise(at / 240) * 0.9 + rough * 0.6)
  old_shores = fract(height / 13 + rough * 1.5)
  crust = smoothstep(3, 11, height) * smoothstep(70, 8, height - old_shores * 13)
  soil = wet_mud.mix(rust, smoothstep(1, 14, height)).mix(scrub, smoothstep(35, 170, height))
  sunlit = (hills(at + 1.5) - hills(at)) * smoothstep(30, 170, height) * 17
  soil.mix(soda, crust * (0.75 - old_shores * 0.3)) * max(1 + sunlit, 0.3)
}

// Folding noise about its middle gives sharp ridges and gullies.
fn hills(at: Vec2) -> F32 {
  var height: F32 = 0, weight: F32 = 1, place = at / 130
  for _ in 0..5 {
    place = place.rotate(vec2(0.8, 0.6))
    height -= abs(noise(place) - 0.5) * weight
    (weight, place) = (weight * 0.42, place * 2.1)
  }

  height
}

fn roughness(at: Vec2) -> F32 {
  tilted = at.rotate(vec2(0.8, 0.6))
  noise(tilted / 60) * 0.45
    + noise(at / 21) * 0.27
    + noise(tilted / 7) * 0.18
    + noise(at / 1.9) * 0.1
}

fn cracks(at: Vec2, lens: Lens) -> F32 {
  veins = noise_2d(at.rotate(vec2(0.6, 0.8)) / 2.6)
  smoothstep(0.03, 0, min(abs(veins.x), abs(veins.y))) * smoothstep(0.45, 0.1, lens.pixel)
}

// This goes over everything else, so that the birds share the water's light.
pub fn draw_cloud_shadows(edit pass: g.RenderPass, lens: Lens) {
  pass.fill_with_alpha(:multiply, pixel => {
    drifted = pixel.position_2d() + vec2(7, -3) * lens.time
    cloud = noise(drifted / 380) * 0.72 + noise(drifted / 110) * 0.28
    white.mix(cloud_shadow, smoothstep(0.56, 0.76, cloud)).opaque()
  })
}
