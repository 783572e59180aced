// What every shader needs to know about the picture that it's drawing.
import shading { Camera2d, smoothstep, vec2 }

pub const away_from_sun = vec2(0.6, -0.8)

// `pixel` is the width of one pixel in paces, and `time` is the lake's age in seconds. `since_tick`
// is the part of a tick that has passed since the last one.
pub data Lens { camera: Camera2d, pixel: F32, time: F32, since_tick: F32 }

// Goes from 0 to 1 as the picture comes close enough to show a bird's neck.
pub fn Lens.detail(self) -> F32 { smoothstep(0.42, 0.2, @pixel) }
