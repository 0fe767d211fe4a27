// The screen that sums up all the diaries.
import ../diary { Coded, code_diary }
import ../figures/doubts { uncoded_phrases }
import ../figures/report { Line, rounding_report, total_of }
import ../rules/day { day_slots, slot_minutes }
import ../state
import ./downloads { Downloads }
import ./overview { Overview }
import ./phrase_dialog { ask_about_phrase }
import ./rounding_table { RoundingTable }

const most_phrases_shown = 24

pub view Results() {
  live coded = state.diaries.map(it => code_diary(it.text, state.phrasebook, state.settings))
  live days = @coded.map(it => it.day)
  live lines = rounding_report(@days, state.codebook.activities.size)

  <div class="results">
    <Totals diary_count={@days.size} lines={@lines}/>
    <UncodedPhrases coded={@coded}/>
    <Downloads coded={@coded}/>
    <Overview days={@days}/>
    <RoundingTable lines={@lines} codebook={state.codebook}/>
  </div>
}

view Totals(diary_count: Int, lines: [Line]) {
  unknown = lines.first_where(line => line.activity is none)?.tally.rounded() else 0

  <dl class="stats panel">
    <div><dt>"Diaries"</dt><dd>{diary_count.with_commas()}</dd></div>
    <div><dt>"Slots"</dt><dd>{(diary_count * day_slots).with_commas()}</dd></div>
    <div><dt>"Unknown slots"</dt><dd>{(unknown / slot_minutes).with_commas()}</dd></div>
    <div><dt>"Minutes rounded"</dt><dd>{total_of(lines).gained.with_commas()}</dd></div>
  </dl>
}

view UncodedPhrases(coded: [Coded]) {
  live phrases = uncoded_phrases(coded.flat_map(it => it.entries))

  if not @phrases.is_empty() {
    <section class="uncoded" aria-label="Phrases with no code">
      <strong>"{@phrases.size.with_noun("phrase has", "phrases have")} no code yet"</strong>
      for words in @phrases.first_items(most_phrases_shown) {
        <button class="small" aria-label="Code {words}" on.click={ask_about_phrase(words)}>
          {words}
        </button>
      }
    </section>
  }
}
