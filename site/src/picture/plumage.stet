// The color that pigment gives to a feather.
import shading { Rgb, saturate, srgb }

const chalk = srgb(0xf7f3ee)
const blush = srgb(0xffc4d2)
const rose = srgb(0xff88b0)
const coral = srgb(0xff7672)
const flame = srgb(0xff5c3c)

// The page's key, in style.css, has the same stops.
pub fn plumage(shade: F32) -> Rgb {
  quarters = shade / 25
  chalk
    .mix(blush, saturate(quarters))
    .mix(rose, saturate(quarters - 1))
    .mix(coral, saturate(quarters - 2))
    .mix(flame, saturate(quarters - 3))
}
