// Turns a diary's text into entries. This file has the order of the passes, and each pass's file
// imports only what comes before it.
import ../coding/phrases { Phrasebook }
import ./clauses { Clause, with_first_entry_marked }
import ./cutting { clauses_from }
import ./endings { with_ends_reworded }
import ./entries { Entry, entries_from }
import ./fragments { fragments_from, with_leading_asides }
import ./gathering { parts_from }
import ./merging { with_neighbors_merged }
import ./notation { with_24_hours_settled, with_hours_marked }
import ./openings { without_openings }
import ./tokens { tokens }

pub fn read_entries(
  diary: Str,
  phrases: Phrasebook,
  day_start: Int,
  gap_limit: Int,
) -> List<Entry> {
  clauses = with_ends_reworded(read_clauses(diary), phrases)
  parts = parts_from(clauses, phrases)
  entries_from(diary, parts, phrases, day_start, gap_limit)
}

// These passes go by the wording alone, and need no codebook.
pub fn read_clauses(diary: Str) -> List<Clause> {
  var fragments = fragments_from(tokens(diary))
  fragments = without_openings(fragments)
  fragments = with_leading_asides(fragments)
  fragments = with_hours_marked(fragments)

  var clauses = clauses_from(diary, fragments)
  clauses = with_neighbors_merged(clauses)
  clauses = with_24_hours_settled(clauses)
  with_first_entry_marked(clauses)
}
