// The list of diaries, each with a small strip of its slots.
import icons { Icon }
import ../diary { Account, code_diary }
import ../figures/bands { of_slots }
import ../figures/doubts { doubts }
import ../state
import ./strips { Thumbnail }

pub view DiaryList() {
  // A new diary goes at the end of the list, which may be out of sight.
  task reveal_open_diary {
    restart on state.diaries.size

    open = state.open_diary else return
    Window.scroll_to_row("diary-list", "{open.id}", -120.0)
  }

  <nav class="diaries" aria-label="Diaries">
    <header>
      <h2>"Diaries " <span class="muted">{state.diaries.size}</span></h2>
      <button class="ghost small" on.click={start_diary()}>
        <Icon name={icons.plus}/>"New diary"
      </button>
    </header>
    <ul id="diary-list">
      for listed in state.diaries key listed.id row_height 60 {
        <li><DiaryButton id={listed.id} title={listed.title()} text={listed.text}/></li>
      }
    </ul>
    if not state.diaries.is_empty() {
      <button class="link small" on.click={state.make(:remove_all)}>"Remove all diaries"</button>
    }
  </nav>
}

pub fn start_diary() {
  state.add([Account { name: "", text: "" }])
  Window.focus("account")
}

view DiaryButton(id: Int, title: Str, text: Str) {
  live coded = code_diary(text, state.phrasebook, state.settings)
  live doubt_count = doubts(@coded).size

  <button
    class="plain diary"
    aria-label={title}
    aria-current={state.open_diary?.id == id}
    on.click={state.open(id)}
  >
    <span class="title">{title}</span>
    if @doubt_count > 0 {
      <span class="badge warning" data-tip="{@doubt_count} to check">{@doubt_count}</span>
    }
    <Thumbnail lane={of_slots(@coded.day.slots).main[0]} codebook={state.codebook}/>
  </button>
}
