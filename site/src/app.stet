import icons { Icon }
import widgets/shortcuts
import widgets/tabs
import widgets/toasts
import widgets/tooltips
import ./state { Screen }
import ./views/paste_dialog { PasteDialog, open_paste_dialog }
import ./views/phrase_dialog { PhraseDialog }
import ./views/priorities { Priorities }
import ./views/results { Results }
import ./views/workbench { NoDiaries, Workbench }

type Shortcut = undo | redo

const commands: List<shortcuts.Command<Shortcut>> = [
  shortcuts.Command { id: :undo, label: "Undo", keys: "mod+z" },
  shortcuts.Command { id: :redo, label: "Redo", keys: "mod+shift+z" },
]

view Page() {
  var listener = shortcuts.Listener()

  <div
    class="page"
    on.keydown={match @listener.press(event, commands) {
      some(:undo) => state.undo_step()
      some(:redo) => state.redo_step()
      none => {}
    }}
  >
    <header class="masthead">
      <hgroup>
        <h1>"Diaries to Time Slots"</h1>
        <p>"A loosely told day, coded into 144 ten-minute slots"</p>
      </hgroup>
      <tabs.Tabs
        id="screens"
        aria-label="Screens"
        items={Screen.all}
        selected={state.screen}
        on.select={state.show(value)}
      >
        view label(screen) { {screen.title} }
      </tabs.Tabs>
      <Toolbar/>
    </header>
    if state.is_unreadable {
      <p class="alert warning" role="alert">
        "The work saved in this browser couldn’t be read, so the samples are shown in its place."
      </p>
    }
    <div class="desk">
      <main>
        <tabs.Panel id="screens">
          match state.screen {
            :workbench => <Workbench/>
            :results => if state.diaries.is_empty() { <NoDiaries/> } else { <Results/> }
          }
        </tabs.Panel>
      </main>
      <Priorities/>
    </div>
  </div>
  <PasteDialog/>
  <PhraseDialog/>
  <toasts.ToastList/>
  <tooltips.Tooltips/>
}

view Toolbar() {
  <div class="row">
    <button
      class="ghost icon"
      aria-label="Undo"
      data-tip="Undo"
      disabled={not state.can_undo}
      on.click={state.undo_step()}
    >
      <Icon name={icons.undo_2}/>
    </button>
    <button
      class="ghost icon"
      aria-label="Redo"
      data-tip="Redo"
      disabled={not state.can_redo}
      on.click={state.redo_step()}
    >
      <Icon name={icons.redo_2}/>
    </button>
    <button class="primary" on.click={open_paste_dialog()}>
      <Icon name={icons.clipboard_paste}/>"Paste diaries"
    </button>
  </div>
}
