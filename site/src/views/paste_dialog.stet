// Takes many diaries at once, and shows how they'll be split before they're added.
import icons { Icon }
import uploads
import widgets/dialog
import ../diary { code_diary }
import ../figures/bands { of_slots }
import ../reading/pasted { Choices, pasted_together, split_each }
import ../state
import ./strips { Thumbnail }

const most_previewed = 5

// These outlast the dialog, so that a stray click outside it doesn't lose what was pasted.
// `texts` has what was typed and each file that's been opened since, so that a box which is ticked
// later applies to each of them.
var texts: List<Text> = []
var problem = ""
var is_open = false

pub fn open_paste_dialog() {
  @problem = ""
  @is_open = true
}

action read_files(files: List<File>) {
  queue if running

  @problem = ""
  var opened = List<Text>()
  for file in files {
    if await Files.read_text(file) is some(text) {
      opened.push(text)
    } else {
      @problem = "{Files.name(file)} isn’t a plain text file."
    }
  }

  @texts = (@texts + opened).filter(text => not text.is_blank())
}

pub view PasteDialog() {
  if @is_open {
    <dialog.Dialog class="paste" aria-label="Paste diaries" on.close={@is_open = false}>
      <PasteForm/>
    </dialog.Dialog>
  }
}

view PasteForm() {
  var removes_samples = true
  var choices = Choices {}
  live draft = pasted_together(@texts, state.phrasebook, @choices)
  live accounts = split_each(@texts, state.phrasebook, @choices)
  live sample_count = state.diaries.count(it => it.is_sample())

  fn add() {
    if @accounts.is_empty() { return }
    state.add(@accounts, replaces_samples: @removes_samples)
    @texts = []
    @is_open = false
  }

  <form on.submit={add()}>
    <h2>"Paste diaries"</h2>
    <p class="muted">
      "Put a blank line between diaries, or start each with " <code>"# Name"</code> " or "
      <code>"Name:"</code> ". Spreadsheet rows work too, with the respondent in the first column."
    </p>
    <uploads.DropZone on.files={read_files(value)}>
      <textarea
        autofocus
        aria-label="Diaries to add"
        spellcheck="false"
        placeholder="# Gus\nUp at seven, cooked while minding the baby, then bus to work. Worked 9 to 5."
        value={@draft}
        on.input={@texts = [value]}
      ></textarea>
    </uploads.DropZone>
    if @problem != "" { <p class="alert danger" role="alert">{@problem}</p> }
    <label>
      <input type="checkbox" checked={edit @choices.labels_are_names}/>
      "Every label before a colon is a name"
    </label>
    <label>
      <input type="checkbox" checked={edit @choices.skips_header}/>
      "Skip the header row"
    </label>
    <ul class="preview">
      for at, account in @accounts.first_items(most_previewed) key at {
        <li><Preview name={account.name} text={account.text}/></li>
      }
      if @accounts.size > most_previewed {
        <li class="muted">"and {@accounts.size - most_previewed} more"</li>
      }
    </ul>
    if @sample_count > 0 {
      <label>
        <input type="checkbox" checked={edit @removes_samples}/>
        "Remove the {@sample_count.with_noun("sample", "samples")}"
      </label>
    }
    <footer>
      <uploads.FileButton accept=".txt,.tsv,.md,text/plain" on.files={read_files(value)}>
        <Icon name={icons.file_text}/>"Open text files"
      </uploads.FileButton>
      <button type="button" class="ghost end" on.click={@is_open = false}>"Cancel"</button>
      <button class="primary" disabled={@accounts.is_empty()}>
        "Add {@accounts.size.with_noun("diary", "diaries")}"
      </button>
    </footer>
  </form>
}

view Preview(name: Str, text: Str) {
  live coded = code_diary(text, state.phrasebook, state.settings)

  <strong>
    if name == "" { "No name" } else { {name} }
  </strong>
  <Thumbnail lane={of_slots(@coded.day.slots).main[0]} codebook={state.codebook}/>
  <small class="muted">{@coded.entries.size.with_noun("entry", "entries")}</small>
}
