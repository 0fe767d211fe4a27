// One diary, from its text to its slots.
import json { Json }
import ./coding/phrases { Phrasebook }
import ./reading/entries { Entry }
import ./reading/reader { read_entries }
import ./reading/sleep { sleep_code }
import ./rules/convert { Conversion, convert }
import ./rules/habits { GapLimit }
import ./rules/interruptions { end_interruptions }
import ./rules/timing { Timing, count_lengths }

// A diary that isn't in the project yet, and so has no id.
pub data Account { name: Text, text: Text }

pub type Hour = Int where 0 <= it <= 6

// Time-use surveys usually start the day at four in the morning, when nearly everyone is asleep.
pub data Settings is Json {
  gap_limit: GapLimit = 240,
  stretches_ends: Bool = false,
  start_hour: Hour = 4,
  closes_holes: Bool = false,
}

pub fn Settings.day_start(self) -> Int { @start_hour * 60 }

// `entries`, `timings` and the day's placements are in the same order.
pub data Coded { entries: List<Entry>, timings: List<Timing>, day: Conversion, settings: Settings }

pub fn code_diary(text: Str, phrases: Phrasebook, settings: Settings) -> Coded {
  // The stages get the entries as they were read, and the coder's own settings. The code of sleep
  // is spelled out here, so that the claim doesn't share a slip in `sleep_code`.
  spec read_timings = result.entries.map(entry => entry.timing_with_habit(phrases))
  claim result.settings == settings
  claim result.timings == count_lengths(end_interruptions(read_timings, settings.gap_limit))
  claim result.day == convert(
    result.timings,
    result.entries.map(entry => entry.activities()),
    settings.gap_limit,
    settings.stretches_ends,
    settings.closes_holes,
    phrases.find("slept")?.activity,
  )

  entries = read_entries(text, phrases, settings.day_start(), settings.gap_limit)
  given = entries.map(entry => entry.timing_with_habit(phrases))
  timings = count_lengths(end_interruptions(given, settings.gap_limit))
  day = convert(
    timings,
    entries.map(entry => entry.activities()),
    settings.gap_limit,
    settings.stretches_ends,
    settings.closes_holes,
    sleep_code(phrases),
  )
  Coded { entries, timings, day, settings }
}
