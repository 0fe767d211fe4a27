// Explains in words why a slot was coded as it was.
import ../coding/codebook { Codebook }
import ../diary { Coded }
import ../rules/day { Rank, day_slots, slot_minutes }
import ../rules/rounding { minutes_held, minutes_of }
import ./bands { LongGap, long_gaps }
import ./limits { limit_text }

pub fn slot_story(coded: Coded, slot: Int, codebook: Codebook) -> Text {
  secondary = coded.day.slots[slot].secondary.map(activity => codebook.name_of(activity))
  story = main_story(coded, slot, codebook)
  if secondary.is_empty() { story } else { "{story} Secondary: {secondary.join(", ")}." }
}

fn main_story(coded: Coded, slot: Int, codebook: Codebook) -> Text {
  minutes = minutes_of(coded.day.minutes, slot)
  winner = coded.day.slots[slot].main
  (name, held) = (codebook.name_of(winner), minutes_held(minutes, winner))
  if held == slot_minutes { return "{name} for all ten minutes." }

  var shares = Map<Rank?, Int>()
  for doing in minutes { shares.get_or_insert(doing.main, 0) += 1 }
  listed = shares.map((activity, count) => "{codebook.name_of(activity)} {count} min").join(", ")

  reason: Text = if long_gap_in(coded, slot) is some(gap) {
    limit = limit_text(gap.limit, codebook)
    "The slot reaches into a gap that’s over {limit}, so it stays unknown."
  } else if shares.count((_, count) => count == held) > 1 {
    "{name} came first, so it wins the tie and gains {slot_minutes - held} min."
  } else {
    "{name} has the most, and gains {slot_minutes - held} min."
  }

  "{listed}. {reason}"
}

fn long_gap_in(coded: Coded, slot: Int) -> LongGap? {
  long_gaps(coded).first_where(gap => {
    gap.span.from < (slot + 1) * slot_minutes and slot * slot_minutes < gap.span.to
  })
}

// The slots in which rounding changed the main activity of any minute.
pub fn rounded_slots(coded: Coded) -> List<Int> {
  List.filled_by(day_slots, slot => slot).filter(slot => {
    minutes_held(minutes_of(coded.day.minutes, slot), coded.day.slots[slot].main) < slot_minutes
  })
}
