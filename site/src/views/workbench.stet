// The screen on which one diary is written and coded.
import icons { Icon }
import ../diary { Coded, code_diary }
import ../figures/report { rounding_report }
import ../project { Diary }
import ../rules/day { day_slots }
import ../samples { samples }
import ../state
import ./diary_list { DiaryList, start_diary }
import ./doubt_list { DoubtList }
import ./entry_table { EntryTable }
import ./paste_dialog { open_paste_dialog }
import ./rounding_table { RoundingTable }
import ./stages { Stages }

pub view Workbench() {
  <div class="workbench">
    <DiaryList/>
    if state.open_diary is some(open) {
      <OpenDiary key={open.id} open={open}/>
    } else {
      <NoDiaries/>
    }
  </div>
}

view OpenDiary(open: Diary) {
  live coded = code_diary(open.text, state.phrasebook, state.settings)
  live lines = rounding_report([@coded.day], state.codebook.activities.size)

  <div class="sheets">
    <Editor open={open} coded={@coded}/>
    <Stages coded={@coded} codebook={state.codebook}/>
    <EntryTable coded={@coded}/>
    <RoundingTable lines={@lines} codebook={state.codebook}/>
  </div>
}

view Editor(open: Diary, coded: Coded) {
  <section class="editor panel">
    <header>
      <input
        aria-label="Diary name"
        placeholder="Diary {open.id}"
        value={open.name}
        on.input={state.make(:rename(open.id, value))}
        on.blur={state.end_step()}
      />
      <small class="muted">
        "{coded.day.slots.count(slot => slot.main is not none)} of {day_slots} slots coded"
      </small>
      <button
        class="ghost icon"
        aria-label="Remove this diary"
        data-tip="Remove this diary"
        on.click={state.make(:remove(open.id))}
      >
        <Icon name={icons.trash_2}/>
      </button>
    </header>
    <textarea
      id="account"
      aria-label="Diary"
      placeholder="Up at seven, cooked while minding the baby, then bus to work. Worked 9 to 5…"
      spellcheck="false"
      value={open.text}
      on.input={state.make(:rewrite(open.id, value))}
      on.blur={state.end_step()}
    ></textarea>
    <DoubtList coded={coded}/>
  </section>
}

pub view NoDiaries() {
  <section class="panel empty">
    <h2>"No diaries yet"</h2>
    <p>"Paste your respondents’ diaries, write one yourself, or look at the samples."</p>
    <div class="row">
      <button on.click={open_paste_dialog()}>"Paste some"</button>
      <button on.click={start_diary()}>"Write one"</button>
      <button on.click={state.add(samples)}>"Load the samples"</button>
    </div>
  </section>
}
