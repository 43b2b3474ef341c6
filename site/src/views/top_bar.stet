// The job's title, and the commands that apply to all of it.
import icons { Icon }
import ../desk
import ../printing
import ./dialogs
import ./job_menu { JobMenu }
import ./unsaved { Unsaved }

pub view TopBar() {
  <header class="top-bar">
    <h1><Icon name={icons.drafting_compass}/><span>"Patent Drawing Sheets"</span></h1>
    <JobTitle/>
    <button
      class="ghost icon"
      aria-label="Undo"
      data-tip="Undo"
      disabled={not desk.can_undo}
      on.click={desk.undo()}
    >
      <Icon name={icons.undo_2}/>
    </button>
    <button
      class="ghost icon"
      aria-label="Redo"
      data-tip="Redo"
      disabled={not desk.can_redo}
      on.click={desk.redo()}
    >
      <Icon name={icons.redo_2}/>
    </button>
    <JobMenu/>
    <button class="ghost" on.click={dialogs.open(:limits)}>
      <Icon name={icons.ruler}/><span>"Limits"</span>
    </button>
    <button
      class="ghost"
      data-tip="Print at 100%, or save as a PDF"
      disabled={desk.set.sheets.is_empty()}
      on.click={printing.print()}
    >
      <Icon name={icons.printer}/><span>"Print"</span>
    </button>
    <button class="primary" on.click={dialogs.open(:new_figure)}>
      <Icon name={icons.plus}/><span>"Add figure"</span>
    </button>
  </header>
}

// A title is saved once it's finished, so that it's one step to undo.
view JobTitle() {
  var typed: Text? = none

  fn finish(title: Str) {
    desk.rename(title)
    @typed = none
  }

  if @typed is not none { <Unsaved/> }
  <input
    class="job-title"
    aria-label="Job title"
    placeholder="Untitled job"
    value={@typed else desk.job.title}
    on.input={@typed = if value == desk.job.title { none } else { value }}
    on.change={finish(value)}
  />
}
