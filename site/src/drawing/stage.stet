// What every part of the picture needs to know about the frame that it's drawn in.
import shading { Camera2d, smoothstep }

// `pixel_size` is in cells, and `time` in seconds.
pub data Stage { view: Camera2d, pixel_size: F32, time: F32 }

// How much of a pixel a shape covers, given the distance to its outline, which is negative inside.
pub fn Stage.cover(self, distance: F32) -> F32 { smoothstep(@pixel_size, -@pixel_size, distance) }
