// The activities in order of priority. The list is also the key to the strips' colors.
import icons { Icon }
import extra/sortable { Sortable }
import ../coding/codebook { Activity }
import ../state
import ./activity_dialog { ActivityDialog }

type Editing = nothing | new | existing(Activity)

pub view Priorities() {
  var editing = Editing.nothing

  <aside class="priorities" aria-label="Activities">
    <header>
      <h2>"Priority"</h2>
      <button class="ghost small" on.click={@editing = :new}>
        <Icon name={icons.plus}/>"New activity"
      </button>
    </header>
    <p>
      "Where two overlap, the higher is the main one. Drag to reorder, or click for its phrases."
    </p>
    <Sortable
      class="ranks"
      label="Activities by priority"
      items={state.codebook.activities}
      id={activity => "{activity.code}"}
      name={activity => activity.name}
      on.move={state.make(:move_activity(value.id, value.before))}
    >
      view row(activity) {
        <button
          class="plain activity"
          aria-label="Edit {activity.name}"
          on.click={@editing = :existing(activity)}
        >
          <span
            class="code"
            style.background-color={activity.color.fill}
            style.color={activity.color.ink}
          >
            {activity.code}
          </span>
          <span class="name">{activity.name}</span>
        </button>
      }
    </Sortable>
  </aside>
  match @editing {
    :nothing => {}
    :new => <ActivityDialog key="new" original={none} on.close={@editing = :nothing}/>
    :existing(activity) => <ActivityDialog
      key={activity.code}
      original={activity}
      on.close={@editing = :nothing}
    />
  }
}
