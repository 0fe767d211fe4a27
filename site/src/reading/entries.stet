// An entry is what the reader gives the stages: some times, and coded phrases for what was done.
import ../coding/phrases { Phrasebook }
import ../rules/activities { Activities }
import ../rules/habits { Habit }
import ../rules/timing { Timing }
import ./clauses { Clause }
import ./mentions { Mention, also_in, mention_of, mentions_in }
import ./seams { Joining, joining_if_whole }
import ./sleep { is_sleep, tells_of_nap, tells_of_night }
import ./timeline { Fitted }
import ./tokens { tokens }
import ./words { promises_time }

pub data Entry {
  written: Text,
  // Where it begins in the diary, in bytes. The stages may get entries in another order.
  from: Int,
  main: Mention?,
  asides: List<Mention>,
  timing: Timing,
  is_nap: Bool,
  // It reaches outside the diary day, and was cut to fit.
  is_clipped: Bool,
  // It's none unless its start and its end were told of different things.
  joining: Joining?,
  // It's an aside that the entry before it goes on through, so its main activity is inferred.
  is_carried_on: Bool = false,
  doubtful_start: DoubtfulStart?,
  ends_as_it_starts: Bool,
  // It's a waking that ends no sleep. It takes no time, and only parts the entries on either side.
  is_bare_waking: Bool = false,
  // It's a sleep whose only clock time is a waking, which may have been from a chair.
  is_timed_by_waking: Bool = false,
}

// A start that said neither a.m. nor p.m., and was put at an unlikely hour.
pub type DoubtfulStart = small_hours | daytime_bedtime

pub fn Entry.mentions(self) -> List<Mention> {
  if @main is some(main) { [main].list() + @asides } else { @asides }
}

pub fn Entry.activities(self) -> Activities {
  Activities {
    main: @main?.found?.activity,
    asides: @asides.filter_map(aside => aside.found?.activity),
    has_main_words: @main is not none,
  }
}

// An entry goes by its main activity, but a nap doesn't have the limit that's meant for the night.
pub fn Entry.habit(self, phrases: Phrasebook) -> Habit {
  habit = phrases.habit_of(@main?.found?.activity else return Habit {})
  if @is_nap { Habit { ..habit, own_limit: none } } else { habit }
}

pub fn Entry.timing_with_habit(self, phrases: Phrasebook) -> Timing {
  Timing { ..@timing, habit: @habit(phrases) }
}

pub fn Entry.has_inferred_time(self) -> Bool {
  @timing.span() is none or @is_carried_on or @joining is some(:within_limit(_))
}

// Whether something that looks like a time, such as "7:75" or "at 25", was left among the words.
pub fn Entry.has_unread_time(self) -> Bool {
  @mentions().any(mention => {
    words = tokens(mention.words)
    for at, word in words {
      is_led = words.get(at - 1)?.text is some(lead) and promises_time(lead)
      if word.kind == :number and (is_led or word.text.has(':')) { return true }
    }

    false
  })
}

pub fn entry_for(clause: Clause, fitted: Fitted, diary: Str, phrases: Phrasebook) -> Entry {
  main = mention_of(clause.main, phrases)
  asides = also_in(main, phrases) + clause.asides.flat_map(words => mentions_in(words, phrases))
  Entry {
    written: diary.slice(clause.from, clause.to) else panic("tokens end between characters"),
    from: clause.from,
    main: if clause.main == "" { none } else { main },
    asides,
    timing: fitted.timing,
    is_nap: tells_of_nap(clause, phrases),
    is_clipped: fitted.is_clipped,
    joining: joining_if_whole(clause, phrases),
    doubtful_start: doubtful_start(clause, fitted, phrases),
    ends_as_it_starts: clause.said.ends_as_it_starts(),
  }
}

fn doubtful_start(clause: Clause, fitted: Fitted, phrases: Phrasebook) -> DoubtfulStart? {
  match try fitted.guessed_hour {
    0..=3 if not is_sleep(clause.words(), phrases) => :small_hours
    9..=17 if tells_of_night(clause, phrases) => :daytime_bedtime
    else => none
  }
}
