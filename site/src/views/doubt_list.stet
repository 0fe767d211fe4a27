// Lists what needs checking in the open diary, with a way to mend each thing.
import icons { Icon }
import page { Window }
import ../diary { Coded, Settings }
import ../figures/doubts { Doubt, Overrun, doubts }
import ../figures/limits { limit_text }
import ../rules/day { Span, day_minutes, slot_minutes }
import ../rules/habits { max_gap_limit }
import ../state
import ../wording { length_text, span_text }
import ./phrase_dialog { ask_about_phrase }

pub view DoubtList(coded: Coded) {
  live found = doubts(coded)

  <div class="doubts" tabindex="-1">
    if coded.entries.is_empty() {
      <p class="muted">
        "Write the day as it was told. Times can be “at seven”, “9 to 5”, “until 18:30” or "
        "“for 20 minutes”, and “while” marks something done at the same time."
      </p>
    } else if @found.is_empty() {
      <p class="clear"><Icon name={icons.circle_check}/>"Every entry has a code and a place."</p>
    } else {
      <div class="heading"><h3>"{@found.size} to check"</h3><MoreBelow count={@found.size}/></div>
      <ul id="to-check">
        for at, doubt in @found key at {
          <li><DoubtText doubt={doubt} settings={coded.settings}/></li>
        }
      </ul>
    }
  </div>
}

// The list has the height of the diary's field, and a browser may show no scroll bar on it.
view MoreBelow(count: Int) {
  var hidden = 0

  // Scrolling, or any change to the items, moves the last of them.
  task follow_items {
    await page.watch_rect("#to-check > :last-child", _ => @hidden = items_below(count))
  }

  task follow_box {
    await page.watch_rect("#to-check", _ => @hidden = items_below(count))
  }

  if @hidden > 0 {
    <button class="plain more" on.click={scroll_on()}>
      "{@hidden} more below" <Icon name={icons.arrow_down}/>
    </button>
  }
}

// How many items aren't wholly above the bottom of the list's box, give or take a pixel.
fn items_below(count: Int) -> Int {
  box = page.rect("#to-check") else return 0
  List
    .filled_by(count, at => page.rect("#to-check > :nth-child({at + 1})"))
    .count(found => found is some(item) and item.y + item.height > box.y + box.height + 1.0)
}

// Scrolls by most of the box's height, so that nothing goes by unseen.
fn scroll_on() {
  (some(box), some(first)) =
    (page.rect("#to-check"), page.rect("#to-check > :first-child")) else return
  Window.scroll("to-check", 0, (box.y - first.y + box.height * 0.8).to_int() else return)
}

view DoubtText(doubt: Doubt, settings: Settings) {
  day_start = settings.day_start()

  match doubt {
    :uncoded(words) => {
      <p>"“{words}” has no code."</p>
      <button class="small" aria-label="Code {words}" on.click={ask_about_phrase(words)}>
        "Code it"
      </button>
    }
    :unplaced(Overrun { gap, limit, slider_helps }, written) => {
      <p>
        "“{written.join(", ")}” is in a gap of {gap_text(gap, day_start)}, which is over {limit_text(limit, state.codebook)}. {advice(gap)}"
      </p>
      raised = gap.length().ceil_div(slot_minutes) * slot_minutes
      if slider_helps and raised <= max_gap_limit {
        <button class="small" on.click={raise_limit(raised)}>
          "Raise the limit to {length_text(raised)}"
        </button>
      }
    }
    :pieced(span, limit, written) => <p>
      "“{written}” is read as one entry of {gap_text(span, day_start)}, which is over {limit_text(limit, state.codebook)}. "
      "If it was two things, add when the first ended."
    </p>
    :takes_stated_time(minutes, written) => <p>
      "The time inferred for “{written}” takes {length_text(minutes)} from entries with stated times. "
      "Give it both a start and an end."
    </p>
    :left_over(span, unknown, written) => <p>
      "After usual lengths, “{written.join(", ")}” leaves {length_text(unknown)} unknown in {span_text(span, day_start)}. "
      "Add what else was done."
    </p>
    :no_main(written) => <p>
      "“{written}” leaves a secondary activity with no main one. Add what else was done."
    </p>
    :silence(gap) => <p>
      "Nothing was written for {gap_text(gap, day_start)}, which is over the limit of {length_text(settings.gap_limit)}."
    </p>
    :wordless(written) => <p>"“{written}” doesn’t say what was done."</p>
    :unread_time(written) => <p>"The time in “{written}” couldn’t be read."</p>
    :doubtful_start(:small_hours, written) => <p>
      "“{written}” is read as starting between midnight and 04:00. Add am or pm."
    </p>
    :doubtful_start(:daytime_bedtime, written) => <p>
      "“{written}” is read as a sleep that starts between 09:00 and 18:00. Add am or pm."
    </p>
    :ends_as_it_starts(written) => <p>
      "“{written}” ends at the time that it starts. Check both times, and am or pm."
    </p>
    :daytime_sleep(span, written) => <p>
      "“{written}” is read as the end of a sleep in the daytime ({span_text(span, day_start)}). "
      "Add when the sleep began, or reword it if there was none."
    </p>
    :no_room(written) => <p>"The entries around “{written}” leave it no time."</p>
    :outside_day(written) => <p>"“{written}” is outside the diary day. Try adding am or pm."</p>
  }
}

fn gap_text(gap: Span, day_start: Int) -> Text {
  "{length_text(gap.length())} ({span_text(gap, day_start)})"
}

fn advice(gap: Span) -> Str {
  if gap.to == day_minutes {
    "Add a later time, or “for the night”."
  } else if gap.from == 0 {
    "Add when it began, as in “slept 11 to 7”."
  } else {
    "Add when it ended."
  }
}

fn raise_limit(minutes: Int) {
  state.end_step()
  state.make(:set_gap_limit(minutes))
  state.end_step()
}
