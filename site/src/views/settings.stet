// The choices that apply to every diary.
import ../rules/habits { max_gap_limit }
import ../state
import ../wording { clock_text, length_text }

pub view GapSlider() {
  <label class="setting">
    "Fill gaps up to"
    <input
      type="range"
      aria-label="Gap limit"
      aria-valuetext={length_text(state.settings.gap_limit)}
      min="0"
      max={max_gap_limit}
      step="10"
      value={state.settings.gap_limit}
      on.input={state.make(:set_gap_limit(value))}
      on.change={state.end_step()}
    />
    <output>{length_text(state.settings.gap_limit)}</output>
  </label>
}

pub view Stretching() {
  <label class="setting" data-tip="Also fill a short gap after an entry that gave its own end">
    <input
      type="checkbox"
      checked={state.settings.stretches_ends}
      on.change={state.make(:set_stretching(checked))}
    />
    "Stretch stated ends"
  </label>
}

pub view HoleClosing() {
  <label class="setting" data-tip="Give up to three unknown slots to the activity just before them">
    <input
      type="checkbox"
      checked={state.settings.closes_holes}
      on.change={state.make(:set_hole_closing(checked))}
    />
    "Close small holes"
  </label>
}

pub view DayStart() {
  <label class="setting">
    "Days start at"
    <select
      aria-label="Days start at"
      value={state.settings.start_hour}
      on.change={state.make(:set_start_hour(value))}
    >
      for hour in 0..=6 { <option value="{hour}">{clock_text(hour * 60, 0)}</option> }
    </select>
  </label>
}
