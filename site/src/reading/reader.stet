// Turns a diary's text into entries. This file has the order of the passes, and no file here
// imports one that imports it. The text becomes, in turn:
//
// - tokens, which are its words, numbers and marks;
// - fragments, which lie between its punctuation and words such as "then" and "while";
// - clauses, each with one main thing, its asides and the times that were said;
// - parts, each with the clauses that tell of one entry;
// - entries, whose times are minutes of the diary day.
import ../coding/phrases { Phrasebook }
import ./assembly { Assembly }
import ./clauses { Clause, with_first_entry_marked }
import ./cutting { clauses_from }
import ./endings { with_ends_reworded }
import ./entries { Entry }
import ./fitting { fit_parts }
import ./fragments { fragments_from, with_leading_asides }
import ./gathering { parts_from }
import ./merging { with_neighbors_merged }
import ./notation { with_24_hours_settled, with_hours_marked }
import ./openings { without_openings }
import ./tokens { tokens }

pub fn read_entries(
  diary: Str,
  phrases: Phrasebook,
  day_start: Int,
  gap_limit: Int,
) -> List<Entry> {
  clauses = with_ends_reworded(read_clauses(diary), phrases)
  parts = parts_from(clauses, phrases)
  times = fit_parts(parts, phrases, day_start)
  Assembly { diary, parts, times, phrases, gap_limit }.entries()
}

// These passes go by the wording alone, and need no codebook.
pub fn read_clauses(diary: Str) -> List<Clause> {
  var fragments = fragments_from(tokens(diary))
  fragments = without_openings(fragments)
  fragments = with_leading_asides(fragments)
  fragments = with_hours_marked(fragments)

  var clauses = clauses_from(diary, fragments)
  clauses = with_neighbors_merged(clauses)
  clauses = with_24_hours_settled(clauses)
  with_first_entry_marked(clauses)
}
