// Explains in words why a slot was coded as it was.
import ../coding/codebook { Codebook }
import ../diary { Coded }
import ../rules/day { Rank, Span, day_slots, slot_minutes }
import ../rules/rounding { minutes_held, minutes_of }
import ../rules/usual { left_over }
import ../wording { span_text }
import ./assumptions { assumptions }
import ./bands { long_gaps }
import ./limits { limit_text }

pub fn slot_story(coded: Coded, slot: Int, codebook: Codebook) -> Text {
  secondary = coded.day.slots[slot].secondary.map(activity => codebook.name_of(activity))
  var sentences: List<Text> = [main_story(coded, slot, codebook)]
  if not secondary.is_empty() { sentences.push("Secondary: {secondary.join(", ")}.") }
  (sentences + assumed_in(coded, slot, codebook)).join(" ")
}

// What usual lengths and own limits decided of the slot's minutes.
fn assumed_in(coded: Coded, slot: Int, codebook: Codebook) -> List<Text> {
  var sentences = List<Text>()
  for at, entry in coded.entries {
    for assumed in assumptions(coded, at) {
      if not touches(assumed.span, slot) { continue }
      sentences.push("“{entry.written}” is {assumed.reason.words(codebook)}.")
    }

    if coded.day.windows[at] is some(window)
        and window.last == at
        and left_over(window, coded.timings) is some(span)
        and touches(span, slot) {
      sentences.push("Usual lengths leave {span_text(span, coded.settings.day_start())} over.")
    }
  }

  sentences
}

fn touches(span: Span, slot: Int) -> Bool {
  max(span.from, slot * slot_minutes) < min(span.to, (slot + 1) * slot_minutes)
}

fn main_story(coded: Coded, slot: Int, codebook: Codebook) -> Text {
  minutes = minutes_of(coded.day.minutes, slot)
  winner = coded.day.slots[slot].main
  (name, held) = (codebook.name_of(winner), minutes_held(minutes, winner))
  if held == slot_minutes { return "{name} for all ten minutes." }

  var shares = Map<Rank?, Int>()
  for doing in minutes { shares.get_or_insert(doing.main, 0) += 1 }
  listed = shares.map((activity, count) => "{codebook.name_of(activity)} {count} min").join(", ")

  reason: Text = if long_gaps(coded).first_where(it => touches(it.span, slot)) is some(gap) {
    limit = limit_text(gap.limit, codebook)
    "The slot reaches into a gap that’s over {limit}, so it stays unknown."
  } else if coded.day.is_closed(slot) {
    "A small hole was closed, so {name} carries on and gains {slot_minutes - held} min."
  } else if shares.count((_, count) => count == held) > 1 {
    "{name} came first, so it wins the tie and gains {slot_minutes - held} min."
  } else {
    "{name} has the most, and gains {slot_minutes - held} min."
  }

  "{listed}. {reason}"
}

// The slots in which rounding changed the main activity of any minute.
pub fn rounded_slots(coded: Coded) -> List<Int> {
  List.filled_by(day_slots, slot => slot).filter(slot => {
    minutes_held(minutes_of(coded.day.minutes, slot), coded.day.slots[slot].main) < slot_minutes
  })
}
