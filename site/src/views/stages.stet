// The four stages, one above another, so that each one's effect shows against the last.
import ../coding/codebook { Codebook }
import ../diary { Coded }
import ../figures/assumptions { assumptions }
import ../figures/bands {
  Band, as_written, of_minutes, of_slots, changed_by_rounding, long_gaps, with_ends,
}
import ../figures/slot_story { rounded_slots }
import ../wording { length_text }
import ./magnifier { Magnifier, Scrubber }
import ./settings { DayStart, GapSlider, HoleClosing, Stretching }
import ./strips { DayStrip, HourAxis, fill_of, percent_of_day }

pub view Stages(coded: Coded, codebook: Codebook) {
  var slot = rounded_slots(coded).first() else 0
  live day_start = coded.settings.day_start()
  live gaps = long_gaps(coded)
  live changes = changed_by_rounding(coded)

  <section class="stages panel" aria-label="Stages">
    <HourAxis day_start={@day_start}/>
    <Heading number={1} title="As written" effect={written_effect(coded)}><DayStart/></Heading>
    <Scrubber slot={edit @slot}>
      <DayStrip id="written" strip={as_written(coded)} codebook={codebook} day_start={@day_start}/>
    </Scrubber>

    <Heading number={2} title="Ends inferred" effect={ends_effect(coded, @gaps.size)}>
      <GapSlider/>
      <Stretching/>
    </Heading>
    <Scrubber slot={edit @slot}>
      <DayStrip
        id="ends"
        strip={with_ends(coded)}
        gaps={@gaps}
        codebook={codebook}
        day_start={@day_start}
      />
    </Scrubber>

    <Heading number={3} title="Overlaps resolved" effect={overlaps_effect(coded)}/>
    <Scrubber slot={edit @slot}>
      <DayStrip
        id="minutes"
        strip={of_minutes(coded.day.minutes)}
        codebook={codebook}
        day_start={@day_start}
      />
    </Scrubber>

    <Heading number={4} title="Rounded to slots" effect={rounding_effect(@changes)}>
      <HoleClosing/>
    </Heading>
    <Scrubber slot={edit @slot}>
      <Ticks changes={@changes} codebook={codebook}/>
      <DayStrip
        id="slots"
        class="slotted"
        strip={of_slots(coded.day.slots)}
        codebook={codebook}
        day_start={@day_start}
      />
    </Scrubber>
    <Magnifier coded={coded} codebook={codebook} slot={edit @slot}/>
  </section>
}

view Heading(number: Int, title: Str, effect: Str, children: view()) {
  <header>
    <h3><span class="step">{number}</span>{title}</h3>
    <p class="effect">{effect}</p>
    children()
  </header>
}

// Each tick is in the color that its minutes had before they were rounded.
view Ticks(changes: [Band], codebook: Codebook) {
  <div class="changes">
    for change in changes key change.span.from {
      <span
        style.left="{percent_of_day(change.span.from)}%"
        style.width="{percent_of_day(change.span.length())}%"
        style.background-color={fill_of(codebook, change.activity)}
      ></span>
    }
  </div>
}

fn written_effect(coded: Coded) -> Text {
  complete =
    coded.timings.count(timing => timing.start is not none and timing.given_end() is not none)
  "{coded.entries.size.with_noun("entry", "entries")}, {complete} with a start and an end"
}

fn ends_effect(coded: Coded, long_gap_count: Int) -> Text {
  inferred = coded.day.placements.count(
    placement => placement is :inferred(_, _) | :stretched(_, _)
  ) + coded.timings.count(timing => timing.is_interruption)
  var parts: List<Text> = [
    "{inferred} inferred",
    "{long_gap_count.with_noun("gap", "gaps")} too long",
  ]

  assumed = List.filled_by(coded.entries.size, entry => assumptions(coded, entry))
  by_usual = assumed.count(all => all.any(it => it.reason.is_usual_length()))
  by_limit = assumed.count(all => all.any(it => not it.reason.is_usual_length()))
  if by_usual > 0 { parts.push("{by_usual} decided by a usual length") }
  if by_limit > 0 { parts.push("{by_limit} decided by an own limit") }
  parts.join(", ")
}

fn overlaps_effect(coded: Coded) -> Text {
  overlapped = coded.day.minutes.count(doing => not doing.secondary.is_empty())
  "{length_text(overlapped)} with a secondary activity, shown as a thin bar"
}

fn rounding_effect(changes: [Band]) -> Text {
  "{changes.sum(change => change.span.length())} min moved, at the ticks. Click a strip to zoom in."
}
