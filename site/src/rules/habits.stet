// What the coder says of an activity's timing: how long it usually lasts, and how long a gap it
// may fill.
import ./day { Rank }

pub const max_gap_limit = 720
pub const max_usual_length = 720

pub type GapLimit = Int where 0 <= it <= max_gap_limit
pub type UsualLength = Int where 1 <= it <= max_usual_length

pub data Habit { usual: UsualLength? = none, own_limit: GapLimit? = none }

// In all the stages, `gap_limit` is the slider's.
pub fn Habit.limit(self, gap_limit: Int) -> Int {
  claim if @own_limit is some(own) { result == own } else { result == gap_limit }

  @own_limit else gap_limit
}

// A limit that applied. It's an activity's own, or else the slider's.
pub data Limit { minutes: Int, owner: Rank? = none }
