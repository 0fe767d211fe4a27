import ./coding/starter { starter_codebook }
import ./diary { GapLimit, Settings, code_diary }
import ./wording { clock_text }

const codebook = starter_codebook()
pub const phrasebook = codebook.phrasebook()

// The slots, with each run of equal ones written once at its start.
pub fn day_of(text: Str, gap_limit: GapLimit = 240) -> List<Text> {
  slots = code_diary(text, phrasebook, Settings { gap_limit }).day.slots
  var runs = List<Text>()
  for at, slot in slots {
    if slots.get(at - 1) == slot { continue }
    names = [codebook.name_of(slot.main)].list() + slot.secondary.map(it => codebook.name_of(it))
    runs.push("{clock_text(at * 10, 240)} {names.join(" + ")}")
  }

  runs
}
