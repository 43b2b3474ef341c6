// Arranges a patent application's figures on drawing sheets.
import widgets/dialog
import widgets/shortcuts { Command }
import widgets/tabs
import widgets/toasts
import widgets/tooltips
import ./desk
import ./printing
import ./unreadable
import ./views/changes_panel { ChangesPanel }
import ./views/dialogs { Dialogs }
import ./views/figure_table { FigureTable }
import ./views/hints { Hints }
import ./views/sheets { Sheets }
import ./views/summary { Summary }
import ./views/top_bar { TopBar }

// No button prints a figure without its artwork, unless the illustrator has agreed to that.
claim before Window.print() {
  printing.figures_without_artwork returned [] or dialog.confirm returned true
}

type Shortcut = undo | redo

const commands: List<Command<Shortcut>> = [
  Command { id: :undo, label: "Undo", keys: "mod+z" },
  Command { id: :redo, label: "Redo", keys: "mod+shift+z" },
]

view Page() {
  var listener = shortcuts.Listener()

  fn press(event: KeyEvent) {
    match @listener.press(event, commands) else return {
      :undo => desk.undo()
      :redo => desk.redo()
    }
  }

  <div class="app" on.keydown={press(event)}>
    <TopBar/>
    <div class="workspace">
      <main>
        if desk.is_unreadable {
          <p class="alert warning" role="alert">
            "The job saved in this browser couldn't be read, so this is the sample. "
            if unreadable.jobs.first() is some(text) {
              <button class="link" on.click={unreadable.download(text)}>
                "Download the saved job"
              </button>
            }
          </p>
        }
        if desk.set.sheets.is_empty() { <Empty/> } else { <Board/> }
      </main>
      <ChangesPanel/>
    </div>
    <Dialogs/>
    <dialog.ConfirmDialog/>
    <toasts.ToastList/>
    <tooltips.Tooltips/>
  </div>
}

view Empty() {
  <div class="no-figures">
    <h2>"No figures yet"</h2>
    <p class="muted">
      "Give each figure's width, height and smallest lettering, and its sheets will appear here."
    </p>
    <button on.click={dialogs.open(:new_figure)}>"Add the first figure"</button>
    <button on.click={dialogs.open(:paste)}>"Paste a list"</button>
  </div>
}

table Tab | label: Str {
  sheets  | "Sheets"
  figures | "Figures"
}

view Board() {
  var shown = Tab.sheets

  <div class="board-head">
    <Summary/>
    <tabs.Tabs
      id="board"
      aria-label="Views"
      items={Tab.all}
      selected={@shown}
      on.select={@shown = value}
    >
      view label(tab) { {tab.label} }
    </tabs.Tabs>
  </div>
  <Hints/>
  <tabs.Panel id="board">
    if @shown is :figures { <FigureTable/> }
    <div class.print-only={@shown is not :sheets}><Sheets/></div>
  </tabs.Panel>
}
