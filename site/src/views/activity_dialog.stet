// Edits one activity's name, code, color, phrases and timings, or makes a new one.
import widgets/combobox
import widgets/dialog
import ../coding/codebook { Activity, Code, is_well_formed, unknown_code }
import ../coding/colors { Color }
import ../coding/minutes { minutes_text, read_gap_limit, read_usual_length }
import ../state

pub view ActivityDialog(original: Activity?, on.close) {
  var name: Text = original?.name else ""
  var code: Text = original?.code else ""
  var color = original?.color else least_used_color()
  var phrases: List<Text> = original?.phrases else []
  var usual_length = minutes_text(original?.usual_minutes)
  var own_limit = minutes_text(original?.gap_limit)
  var has_tried = false

  live replacing: Text? = original.map(it => "{it.code}")
  live problem = if @name.is_blank() {
    "Give the activity a name."
  } else {
    code_problem(@code.trim(), @replacing) else timings_problem(@usual_length, @own_limit)
  }

  fn save() {
    @has_tried = true
    if @problem is not none { return }
    checked_code = Code.of(@code.trim()) else panic("there's no problem with the code")
    activity = Activity {
      code: checked_code,
      name: @name.trim(),
      color: @color,
      phrases: @phrases,
      usual_minutes: read_usual_length(@usual_length),
      gap_limit: read_gap_limit(@own_limit),
    }

    state.make(:save_activity(activity, @replacing))
    on.close()
  }

  fn remove(old_code: Text) {
    state.make(:remove_activity(old_code))
    on.close()
  }

  <dialog.Dialog class="activity" aria-label="Activity" on.close={on.close()}>
    <form on.submit={save()}>
      <h2>
        if original is none { "New activity" } else { "Edit activity" }
      </h2>
      <div class="naming">
        <label>"Name" <input value={edit @name}/></label>
        <label>"Code" <input value={edit @code}/></label>
      </div>
      <ColorChoice chosen={edit @color}/>
      <PhraseField phrases={edit @phrases}/>
      <div class="timings">
        <MinutesField id="usual-length" label="Usual length" text={edit @usual_length}>
          "In minutes. An entry that lacks a start or an end gets no more than this."
        </MinutesField>
        <MinutesField id="own-limit" label="Own gap limit" text={edit @own_limit}>
          "In minutes. Leave it empty to use the slider’s."
        </MinutesField>
      </div>
      if @has_tried and @problem is some(sentence) {
        <p class="alert danger" role="alert">{sentence}</p>
      }
      <footer>
        if @replacing is some(old_code) {
          <button type="button" class="ghost danger remove" on.click={remove(old_code)}>
            "Delete activity"
          </button>
        }
        <button type="button" class="ghost" on.click={on.close()}>"Cancel"</button>
        <button class="primary">"Save"</button>
      </footer>
    </form>
  </dialog.Dialog>
}

fn least_used_color() -> Color {
  Color.all.min_by(color => state.codebook.activities.count(it => it.color == color)) else :slate
}

fn code_problem(code: Str, replacing: Text?) -> Text? {
  if not is_well_formed(code) { return "A code is one to eight digits, letters or points." }
  if code == unknown_code { return "{unknown_code} is kept for unknown slots." }
  if replacing == code { return none }
  "{state.codebook.name_of(try state.codebook.rank_of(code))} already has the code {code}."
}

fn timings_problem(usual_length: Str, own_limit: Str) -> Text? {
  _ = read_usual_length(usual_length) catch e { return "The usual length {e.rule}." }
  _ = read_gap_limit(own_limit) catch e { return "The own gap limit {e.rule}." }
  none
}

view MinutesField(id: Literal, label: Str, edit text: Text, children: view()) {
  <div class="minutes">
    <label for={id}>{label}</label>
    <input id={id} inputmode="numeric" aria-describedby="{id}-hint" value={edit @text}/>
    <small id="{id}-hint" class="muted">children()</small>
  </div>
}

view ColorChoice(edit chosen: Color) {
  <fieldset class="colors">
    <legend>"Color"</legend>
    for color in Color.all {
      <input
        type="radio"
        name="color"
        aria-label={color.name}
        style.background-color={color.fill}
        checked={@chosen == color}
        on.change={@chosen = color}
      />
    }
  </fieldset>
}

view PhraseField(edit phrases: List<Text>) {
  <div class="phrases">
    <label for="phrases">"Phrases"</label>
    <combobox.MultiSelect
      id="phrases"
      allows_custom={true}
      options={[]}
      chosen={@phrases.map(phrase => combobox.Option { value: phrase, label: phrase })}
      on.change={@phrases = value.map(option => option.value)}
    />
    <small class="muted">
      "Type a phrase and press Enter. “Cook” also finds “cooked” and “cooking”. "
      "A phrase that another activity has is moved here."
    </small>
  </div>
}
