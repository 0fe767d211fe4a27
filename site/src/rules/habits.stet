// What the coder says of an activity's timing: how long it usually lasts, and how long a gap it
// may fill.

pub const max_gap_limit = 720
pub const max_usual_length = 720

pub type GapLimit = Int where 0 <= it <= max_gap_limit
pub type UsualLength = Int where 1 <= it <= max_usual_length
