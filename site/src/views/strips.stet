// Draws a day as a strip of colored bands.
import ../coding/codebook { Codebook }
import ../figures/bands { Band, LongGap, Strip }
import ../figures/limits { limit_text }
import ../rules/day { Rank, day_minutes }
import ../wording { clock_text, length_text, span_text }

pub fn percent_of_day(minutes: Int) -> F64 { F64(minutes) * 100.0 / F64(day_minutes) }

pub fn fill_of(codebook: Codebook, activity: Rank?) -> Literal {
  if activity is some(rank) { codebook.activities[rank].color.fill } else { "var(--unknown)" }
}

pub fn ink_of(codebook: Codebook, activity: Rank?) -> Literal {
  if activity is some(rank) { codebook.activities[rank].color.ink } else { "var(--foreground)" }
}

pub view Swatch(codebook: Codebook, activity: Rank?) {
  <span class="swatch" style.background-color={fill_of(codebook, activity)}></span>
}

pub view HourAxis(day_start: Int) {
  <div class="axis" aria-hidden="true">
    for hour in 0..=24 by 2 {
      <span style.left="{percent_of_day(hour * 60)}%">{clock_text(hour * 60, day_start)}</span>
    }
  </div>
}

pub view DayStrip(strip: Strip, codebook: Codebook, day_start: Int, gaps: [LongGap] = [], ...div) {
  <div class="strip" ...>
    for at, lane in strip.main key at {
      <div class="lane main">
        if at == 0 {
          for gap in gaps key gap.span.from {
            <GapBand gap={gap} codebook={codebook} day_start={day_start}/>
          }
        }
        <Bands lane={lane} codebook={codebook} day_start={day_start}/>
      </div>
    }
    for at, lane in strip.secondary key at {
      <div class="lane secondary">
        <Bands lane={lane} codebook={codebook} day_start={day_start}/>
      </div>
    }
  </div>
}

view Bands(lane: [Band], codebook: Codebook, day_start: Int) {
  for at, band in lane key at {
    name: Text = if band.activity is none { "No code yet" } else { codebook.name_of(band.activity) }
    reasons = band.reasons.map(reason => ", {reason.words(codebook)}")
    <div
      class="band {band.look.name}"
      class.assumed={not band.reasons.is_empty()}
      style.left="{percent_of_day(band.span.from)}%"
      style.width="{percent_of_day(band.span.length())}%"
      style.--fill={fill_of(codebook, band.activity)}
      style.color={ink_of(codebook, band.activity)}
      data-tip="{name} {when_text(band, day_start)}{reasons.join("")}"
    >
      <span>{name}</span>
    </div>
  }
}

fn when_text(band: Band, day_start: Int) -> Text {
  match band.look {
    :solid => span_text(band.span, day_start)
    :inferred => "{span_text(band.span, day_start)}, inferred"
    :opening => "from {clock_text(band.span.from, day_start)}"
    :closing => "until {clock_text(band.span.to, day_start)}"
  }
}

view GapBand(gap: LongGap, codebook: Codebook, day_start: Int) {
  LongGap { span, limit } = gap

  <div
    class="band long-gap"
    style.left="{percent_of_day(span.from)}%"
    style.width="{percent_of_day(span.length())}%"
    data-tip="Too long to fill {span_text(span, day_start)}, over {limit_text(limit, codebook)}"
  >
    <span>"{length_text(span.length())} gap"</span>
  </div>
}

// A strip that's too small for labels or tips.
pub view Thumbnail(lane: [Band], codebook: Codebook) {
  <svg
    class="thumbnail"
    viewBox="0 0 {day_minutes} 1"
    preserveAspectRatio="none"
    aria-hidden="true"
  >
    for band in lane key band.span.from {
      <rect
        x={band.span.from}
        width={band.span.length()}
        height="1"
        fill={fill_of(codebook, band.activity)}
      />
    }
  </svg>
}
