// Every diary on one time axis: stacked up as a tempogram, and then one to a row.
import ../figures/bands { of_slots }
import ../figures/tempogram { census, layers }
import ../rules/convert { Conversion }
import ../rules/day { day_slots, slot_minutes }
import ../state
import ../wording { clock_text }
import ./magnifier { Scrubber }
import ./strips { DayStrip, HourAxis, Swatch, fill_of }

// `days` are in the same order as the project's diaries.
pub view Overview(days: [Conversion]) {
  var slot = day_slots / 2
  live day_start = state.settings.day_start()

  <section class="panel overview">
    <h2>"Who is doing what"</h2>
    <div class="chart">
      <Census days={days} slot={@slot}/>
      <div>
        <Scrubber slot={edit @slot}><Tempogram days={days}/></Scrubber>
        <HourAxis day_start={@day_start}/>
      </div>
    </div>
    <div class="days">
      for at, listed in state.diaries key listed.id row_height 34 {
        day = days.get(at) else continue
        <div class="day">
          <button class="link" on.click={state.open(listed.id)}>{listed.title()}</button>
          <DayStrip strip={of_slots(day.slots)} codebook={state.codebook} day_start={@day_start}/>
        </div>
      }
    </div>
  </section>
}

view Tempogram(days: [Conversion]) {
  live stack = layers(days, state.codebook.activities.size)

  <svg
    class="tempogram"
    viewBox="0 0 {day_slots} {days.size}"
    preserveAspectRatio="none"
    role="img"
    aria-label="The share of diaries in each activity through the day"
  >
    for layer in @stack key layer.activity {
      <path d={layer.outline(days.size)} fill={fill_of(state.codebook, layer.activity)}/>
    }
  </svg>
}

view Census(days: [Conversion], slot: Int) {
  <div class="census">
    <h3>"At {clock_text(slot * slot_minutes, state.settings.day_start())}"</h3>
    <ul>
      for (activity, count) in census(days, slot) key state.codebook.code_of(activity) {
        <li>
          <Swatch codebook={state.codebook} activity={activity}/>
          <span>"{count} {state.codebook.name_of(activity)}"</span>
        </li>
      }
    </ul>
    <small class="muted">"Click the chart to pick a time."</small>
  </div>
}
