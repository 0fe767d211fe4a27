// The page's state: the saved project, its undo history and what's on screen.
import storage
import extra/undo
import ./project { Change, Project, sample_project }
import ./diary { Account }

pub table Screen | title: Str {
  workbench      | "Code diaries"
  results        | "Report & export"
}

const first_project = sample_project()

var history = undo.History<Project>.new(max_steps: 100)
var last_change: Change? = none
var chosen_id = 0
pub var screen = Screen.workbench

// Undoing after another tab has saved would erase that tab's work.
live saved = storage.slot("project", first_project, on.outside_change: forget_history())

pub live diaries = @saved.value.diaries
pub live codebook = @saved.value.codebook
pub live settings = @saved.value.settings
pub live phrasebook = @codebook.phrasebook()
pub live open_diary = @saved.value.diary(@chosen_id) else @diaries.first()
pub live is_unreadable = @saved.is_unreadable
pub live can_undo = @history.can_undo()
pub live can_redo = @history.can_redo()

pub fn show(chosen: Screen) { @screen = chosen }

pub fn open(id: Int) {
  @chosen_id = id
  show(:workbench)
}

pub fn make(change: Change) {
  before = copy @saved.value
  @saved.change(it => it.apply(change))
  if @saved.value == before { return }

  is_same_step = @last_change is some(last) and change.continues(last)
  if not is_same_step { @history.record(before) }
  @last_change = change
}

// Ends a burst of typing or sliding, so that the next one is undone separately.
pub fn end_step() { @last_change = none }

// Adds diaries, and opens the first of them.
pub fn add(accounts: List<Account>, replaces_samples: Bool = false) {
  open(@saved.value.next_id)
  make(:add(accounts, replaces_samples))
}

pub fn undo_step() {
  var earlier = copy @saved.value
  if @history.undo(edit earlier) { restore(earlier) }
}

pub fn redo_step() {
  var later = copy @saved.value
  if @history.redo(edit later) { restore(later) }
}

// Opens the diary that comes back or changes, so that the step can be seen.
fn restore(version: Project) {
  changed = version.diaries.first_where(it => @saved.value.diary(it.id) != it)
  if changed is some(found) { @chosen_id = found.id }
  @saved.set(version)
  end_step()
}

fn forget_history() {
  @history.clear()
  end_step()
}
