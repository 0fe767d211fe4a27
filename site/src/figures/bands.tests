import random
import ../diary { Settings, code_diary }
import ../diary_helpers { first_codebook, phrasebook }
import ../survey_model { Time, drawn_day, known, unknown }

// The codes of the bands that lie over this minute, in any lane.
fn codes_at(lanes: [List<Band>], minute: Int) -> List<Text> {
  bands = lanes.flat_map(lane => lane.filter(band => band.span.from <= minute < band.span.to))
  bands.map(band => first_codebook.code_of(band.activity)).sorted()
}

fn shows(strip: Strip, minute: Int, time: Time) -> Bool {
  codes_at(strip.main, minute) == [time.main].filter(code => code != unknown)
    and codes_at(strip.secondary, minute) == time.secondary.sorted()
}

test "the last two strips of any diary show its minutes and slots, and the ticks what changed" (
  seed: u32,
  settings: Settings,
) {
  var rng = random.new(seed)
  day = drawn_day(edit rng, "", known.map(it => it.code), settings)
  coded = code_diary(day.account.text, phrasebook, settings)
  (resolved, rounded) = (of_minutes(coded.day.minutes), of_slots(coded.day.slots))
  ticks = changed_by_rounding(coded)
  for minute, exact in day.minutes {
    slot = day.slots[minute / 10]
    expect shows(resolved, minute, exact) and shows(rounded, minute, slot)
    expect codes_at([ticks], minute) == [exact.main].filter(code => code != slot.main)
  }
}
