// The activities in order of priority. The list is also the key to the strips' colors.
import browser
import icons { Icon }
import uploads
import extra/sortable { Sortable }
import widgets/toasts
import ../coding/codebook { Activity }
import ../coding/codebook_file { Dropped, Loaded, read_codebook, write_codebook }
import ../state
import ../wording { length_text }
import ./activity_dialog { ActivityDialog }

type Editing = nothing | new | existing(Activity)

pub view Priorities() {
  var editing = Editing.nothing

  <aside class="priorities" aria-label="Activities">
    <header>
      <h2>"Priority"</h2>
      <button class="ghost small" on.click={@editing = :new}>
        <Icon name={icons.plus}/>"New activity"
      </button>
    </header>
    <p>
      "Where two overlap, the higher is the main one. Drag to reorder, or click for its phrases and timings."
    </p>
    <Sortable
      class="ranks"
      label="Activities by priority"
      items={state.codebook.activities}
      id={activity => "{activity.code}"}
      name={activity => activity.name}
      on.move={state.make(:move_activity(value.id, value.before))}
    >
      view row(activity) {
        <button
          class="plain activity"
          aria-label="Edit {activity.name}"
          on.click={@editing = :existing(activity)}
        >
          <span
            class="code"
            style.background-color={activity.color.fill}
            style.color={activity.color.ink}
          >
            {activity.code}
          </span>
          <span class="words">
            <span class="name">{activity.name}</span>
            if timings_text(activity) is some(text) { <small class="timings">{text}</small> }
          </span>
        </button>
      }
    </Sortable>
    <CodebookButtons/>
  </aside>
  match @editing {
    :nothing => {}
    :new => <ActivityDialog key="new" original={none} on.close={@editing = :nothing}/>
    :existing(activity) => <ActivityDialog
      key={activity.code}
      original={activity}
      on.close={@editing = :nothing}
    />
  }
}

fn timings_text(activity: Activity) -> Text? {
  var parts = List<Text>()
  if activity.usual_minutes is some(minutes) { parts.push("usually {length_text(minutes)}") }
  if activity.gap_limit is some(minutes) { parts.push("gap limit {length_text(minutes)}") }
  if parts.is_empty() { none } else { parts.join(", ") }
}

view CodebookButtons() {
  <div class="file">
    <button
      class="ghost small"
      data-tip="Usual lengths for meals, showers and cooking, and longer limits for sleep and work"
      on.click={state.make(:use_typical_timings)}
    >
      <Icon name={icons.timer}/>"Use typical timings"
    </button>
    <button
      class="ghost small"
      on.click={Files.download(File([write_codebook(state.codebook)], "codebook.csv"))}
    >
      <Icon name={icons.download}/>"Download codebook"
    </button>
    <uploads.FileButton
      class="ghost small"
      accept=".csv,text/csv"
      multiple={false}
      on.files={for file in value { load(file) }}
    >
      <Icon name={icons.upload}/>"Load a codebook"
    </uploads.FileButton>
  </div>
}

action load(file: File) {
  queue if running

  text = await Files.read_text(file) else return refuse("Save it as CSV in UTF-8.")
  Loaded { codebook, dropped } = read_codebook(text) catch e { return refuse(e.reason) }
  state.make(:load_codebook(codebook))
  toasts.show(
    "Loaded {codebook.activities.size.with_noun("activity", "activities")}.",
    kind: :success,
  )
  if not dropped.is_empty() {
    toasts.show(dropped.map(dropped_text).join(" "), kind: :warning, duration: 0s)
  }
}

fn dropped_text(it: Dropped) -> Text {
  "“{it.phrase}” was dropped from {it.from}, since {it.keeper} has “{it.double}”."
}

fn refuse(reason: Str) {
  toasts.show("The codebook wasn’t loaded. {reason}", kind: :error, duration: 15s)
}
