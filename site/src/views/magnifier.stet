// A close look at a few slots, with their minutes above them.
import icons { Icon }
import ../coding/codebook { Codebook }
import ../diary { Coded }
import ../figures/slot_story { rounded_slots, slot_story }
import ../rules/day { Span, day_slots, slot_minutes }
import ../rules/rounding { minutes_of }
import ../wording { clock_text, span_text }
import ./strips { fill_of, ink_of, percent_of_day }

const slots_shown = 7

// Lets a slot be picked by pressing, dragging or the arrow keys, and marks the one that's picked.
pub view Scrubber(edit slot: Int, children: view()) {
  fn pick(x: F64, width: F64) {
    @slot = (x / width * F64(day_slots)).floor().to_int_clamped(0, day_slots - 1)
  }

  <div
    class="scrubber"
    role="slider"
    tabindex="0"
    aria-label="Slot"
    aria-valuemin="1"
    aria-valuemax={day_slots}
    aria-valuenow={@slot + 1}
    on.keydown.left.prevent={@slot = max(@slot - 1, 0)}
    on.keydown.right.prevent={@slot = min(@slot + 1, day_slots - 1)}
    on.pointerdown={pick(event.x, event.width)}
    on.pointermove={if event.pressure > 0.0 { pick(event.x, event.width) }}
  >
    children()
    <span class="cursor" style.left="{percent_of_day(@slot * slot_minutes)}%"></span>
  </div>
}

pub view Magnifier(coded: Coded, codebook: Codebook, edit slot: Int) {
  live first = (@slot - slots_shown / 2).clamp(0, day_slots - slots_shown)
  live rounded = rounded_slots(coded)
  live earlier = @rounded.last_where(it => it < @slot)
  live later = @rounded.first_where(it => it > @slot)
  live span = Span { from: @slot * slot_minutes, to: (@slot + 1) * slot_minutes }

  <div class="magnifier">
    <div class="slots">
      for shown in @first..@first + slots_shown {
        <SlotButton
          coded={coded}
          codebook={codebook}
          slot={shown}
          aria-pressed={shown == @slot}
          on.click={@slot = shown}
        />
      }
    </div>
    <div class="telling">
      <header>
        <h3>"Slot {@slot + 1}, {span_text(@span, coded.settings.day_start())}"</h3>
        <button
          class="ghost icon small"
          aria-label="Previous rounded slot"
          data-tip="Previous rounded slot"
          disabled={@earlier is none}
          on.click={@slot = @earlier else @slot}
        >
          <Icon name={icons.chevron_left}/>
        </button>
        <button
          class="ghost icon small"
          aria-label="Next rounded slot"
          data-tip="Next rounded slot"
          disabled={@later is none}
          on.click={@slot = @later else @slot}
        >
          <Icon name={icons.chevron_right}/>
        </button>
      </header>
      <p class="story" role="status">{slot_story(coded, @slot, codebook)}</p>
    </div>
  </div>
}

view SlotButton(coded: Coded, codebook: Codebook, slot: Int, ...button) {
  main = coded.day.slots[slot].main
  time = clock_text(slot * slot_minutes, coded.settings.day_start())
  <button class="plain slot" aria-label="Slot at {time}" ...>
    <small>{time}</small>
    <span class="minutes">
      for at, doing in minutes_of(coded.day.minutes, slot) key at {
        <span style.background-color={fill_of(codebook, doing.main)}></span>
      }
    </span>
    <span
      class="code"
      style.background-color={fill_of(codebook, main)}
      style.color={ink_of(codebook, main)}
    >
      {codebook.code_of(main)}
    </span>
  </button>
}
