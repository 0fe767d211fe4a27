// Says where a usual length or an own limit decided an entry's time.
import ../coding/codebook { Codebook }
import ../diary { Coded }
import ../rules/day { Span }
import ../rules/habits { Limit }
import ../rules/stretching { free_gap_after }
import ../rules/usual { held_to_usual }
import ../rules/windows { Window }
import ../wording { length_text }
import ./limits { entry_limit, limit_text, window_limit }

pub type Reason =
  | usual_length(minutes: Int)
  | cut_usual_length(minutes: Int)
  | others_usual_length
  | allowed(Limit)
  | ruled_out(Limit)
  | parted(Limit)
  | unstretched(Limit)

pub fn Reason.is_usual_length(self) -> Bool {
  self is :usual_length(_) | :cut_usual_length(_) | :others_usual_length
}

// These words follow the entry's, as in "lunch is given its usual length".
pub fn Reason.words(self, codebook: Codebook) -> Text {
  match self {
    :usual_length(minutes) => "given its usual length of {length_text(minutes)}"
    :cut_usual_length(minutes) =>
      "given its usual length of {length_text(minutes)}, cut at the next time"
    :others_usual_length => "fitted around another’s usual length"
    :allowed(limit) => "allowed by {limit_text(limit, codebook)}"
    :ruled_out(limit) => "ruled out by {limit_text(limit, codebook)}"
    :parted(limit) => "parted from its other half by {limit_text(limit, codebook)}"
    :unstretched(limit) => "kept from stretching by {limit_text(limit, codebook)}"
  }
}

// `span` is the time that the reason decided.
pub data Assumption { reason: Reason, span: Span }

pub fn assumptions(coded: Coded, entry: Int) -> List<Assumption> {
  window = coded.day.windows[entry]
  span = coded.day.placements[entry].span() else window?.span else return []
  reasons = [
    if window is some(its) { window_reason(coded, its) } else { none },
    joining_reason(coded, entry),
    usual_reason(coded, entry),
  ]

  var found = reasons.filter_map(it => it).map(reason => Assumption { reason, span })
  if barred_stretch(coded, entry) is some(gap) {
    found.push(Assumption { reason: :unstretched(entry_limit(coded, entry)), span: gap })
  }

  found
}

fn window_reason(coded: Coded, window: Window) -> Reason? {
  limit = window_limit(coded, window)
  if limit.owner is none { return none }
  if window.is_over_limit() { return :ruled_out(limit) }
  if window.span.length() > coded.settings.gap_limit { :allowed(limit) } else { none }
}

fn joining_reason(coded: Coded, entry: Int) -> Reason? {
  match try coded.entries[entry].joining {
    :at_any_length => none
    :within_limit(own) => :allowed(try own)
    :parted(own) => :parted(try own)
  }
}

fn usual_reason(coded: Coded, entry: Int) -> Reason? {
  (timing, span) = (coded.timings[entry], try coded.day.placements[entry].span())
  if timing.is_interruption and timing.habit.usual is some(usual) {
    return if span.length() < usual { :cut_usual_length(usual) } else { :usual_length(usual) }
  }

  window = coded.day.windows[entry]
  if window is some(its) {
    held = held_to_usual(its.span, its.run(coded.timings))
    if held[entry - its.first] != timing { return :usual_length(span.length()) }
    if held != its.run(coded.timings) { return :others_usual_length }
  }

  first = window?.first else entry
  follows_interruption = coded.entries[first].timing.start is none
    and coded.timings.get(first - 1)?.is_interruption == true
  if follows_interruption { :others_usual_length } else { none }
}

// The gap after this entry, if only its own limit kept it from being stretched.
fn barred_stretch(coded: Coded, entry: Int) -> Span? {
  own = try coded.timings[entry].habit.own_limit
  if not coded.settings.stretches_ends or coded.day.placements[entry] is :stretched(_, _) {
    return none
  }

  gap = try free_gap_after(entry, coded.day.placements, coded.timings)
  if own < gap.length() <= coded.settings.gap_limit { gap } else { none }
}
