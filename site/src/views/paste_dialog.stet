// Takes many figures at once, as lines of text.
import widgets/dialog
import ../desk
import ../job { Job }
import ../pasting
import ./dialogs
import ./forecast { Forecast, Prospect }
import ./unsaved { Unsaved }

// This outlasts the dialog, which may be closed by mistake, or to change a limit.
var typed = ""

fn read_list(text: Str) -> Prospect {
  if text.is_blank() {
    return :unknown("A figure that's already in the job gets the new measurements.")
  }

  brief = pasting.brief_with(desk.job, text) catch bad {
    return :unknown("Line {bad.line_number}: {bad.reason}.")
  }

  :known(desk.job.outcome_of(brief))
}

pub view PasteDialog() {
  live prospect = read_list(@typed)

  fn add() {
    :known(:ready(job)) = copy @prospect else return
    finish(job)
  }

  fn finish(job: Job) {
    @typed = ""
    dialogs.finish(job)
  }

  if not @typed.is_blank() { <Unsaved/> }
  <dialog.AlertDialog
    class="wide-dialog paste"
    aria-label="Paste a list of figures"
    on.close={dialogs.close()}
  >
    <form on.submit={add()}>
      <h2>"Paste a list of figures"</h2>
      <label>
        "Number, width, height, lettering, title"
        <textarea
          spellcheck="false"
          placeholder="1, 180, 220, 4, Front view\n2A, 90, 60.5, 3.5"
          value={edit @typed}
        ></textarea>
      </label>
      <small class="muted">
        "One figure to a line, in millimetres. Rows copied from a spreadsheet work too, and the title is optional."
      </small>
      <Forecast prospect={@prospect} is_mistake={not @typed.is_blank()} on.amend={finish(value)}/>
      <footer>
        <button type="button" class="ghost" on.click={dialogs.close()}>"Cancel"</button>
        <button class="primary" disabled={@prospect is not :known(:ready(_))}>
          "Add and arrange"
        </button>
      </footer>
    </form>
  </dialog.AlertDialog>
}
