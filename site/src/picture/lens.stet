// What every shader needs to know about the picture that it's drawing.
import shading { Camera2d, saturate }

// `pixel` is the width of one pixel in paces, and `time` is the lake's age in seconds.
pub data Lens { camera: Camera2d, pixel: F32, time: F32 }

// How much of a pixel a shape covers, given how far outside the shape the pixel's center is.
pub fn coverage(distance: F32, pixel: F32) -> F32 { saturate(0.5 - distance / pixel) }
