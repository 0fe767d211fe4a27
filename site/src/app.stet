import widgets/tooltips
import ./coding/starter { starter_codebook }
import ./diary { Settings, code_diary }
import ./views/stages { Stages }

const codebook = starter_codebook()

var text =
  "up at seven, cooked while minding the baby, then bus to work. Worked 8:45 to 5, lunch 12:35-1:10"

view Page() {
  live coded = code_diary(@text, codebook.phrasebook(), Settings {})

  <main class="flow">
    <h1>"Diaries to Time Slots"</h1>
    <textarea aria-label="Diary" value={edit @text}></textarea>
    <Stages coded={@coded} codebook={codebook}/>
  </main>
  <tooltips.Tooltips/>
}
