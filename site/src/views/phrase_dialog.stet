// Maps a phrase to an activity, for every diary that uses it.
import widgets/dialog
import ../coding/phrases { is_denial }
import ../reading/tokens { tokens }
import ../state
import ./strips { Swatch }

var asked: Text? = none

pub fn ask_about_phrase(words: Str) { @asked = words }

pub view PhraseDialog() {
  if @asked is some(words) {
    <dialog.Dialog class="mapping" aria-label="Code a phrase" on.close={@asked = none}>
      <PhraseForm key={words} words={words}/>
    </dialog.Dialog>
  }
}

view PhraseForm(words: Str) {
  var phrase: Text = words
  live current = state.phrasebook.find(words)
  live is_usable = state.phrasebook.would_find(@phrase, words)
  live denial = tokens(words).first_where(token => is_denial(token.text))?.text

  fn choose(code: Str) {
    state.make(:map_phrase(@phrase.trim(), code))
    @asked = none
  }

  <div class="stack">
    <h2>"Code “{words}”"</h2>
    <label>
      "Phrase"
      <input value={edit @phrase}/>
      <small>
        if not @is_usable and @current is some(found) {
          "That wouldn’t change this entry. Use its words, and include “{found.phrase}”."
        } else if not @is_usable and @denial is some(word) {
          "Use some or all of the words “{words}”, in order, and include “{word}”."
        } else if not @is_usable {
          "Use some or all of the words “{words}”, in order."
        } else if @current is some(found) {
          "It’s {state.codebook.name_of(found.activity)} now, because of “{found.phrase}”."
        } else {
          "Every diary that uses this phrase gets the code. Shorten it to catch more."
        }
      </small>
    </label>
    <div class="choices" role="group" aria-label="Activities">
      for rank, activity in state.codebook.activities key activity.code {
        <button
          class="ghost"
          disabled={not @is_usable}
          aria-pressed={@current?.activity == rank}
          on.click={choose(activity.code)}
        >
          <Swatch codebook={state.codebook} activity={rank}/>{activity.name}
        </button>
      }
    </div>
    if state.codebook.activities.is_empty() { <p>"Add an activity to the priority list first."</p> }
    <button class="cancel" on.click={@asked = none}>"Cancel"</button>
  </div>
}
