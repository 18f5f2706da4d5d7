// Places on the first screen's kidney, and one on the bare paper beside it.
import shading { vec2 }

pub const margin = vec2(20, 20)
pub const core = vec2(110, 100)
pub const rim = vec2(224, 57)
pub const stalk = vec2(140.5, 180)
pub const stalk_end = vec2(144, 146)
