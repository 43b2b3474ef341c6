// The list of changed sheets, or how to get one.
import icons { Icon }
import widgets/toasts
import ../desk
import ../printing
import ../rules/changes { Change }
import ../rules/drawing_set { DrawingSet }
import ../rules/wording

pub view ChangesPanel() {
  <aside class="changes-panel" aria-label="Changed sheets">
    if desk.job.baseline is some(baseline) {
      <h2>"Changed sheets"</h2>
      <Changes baseline={baseline}/>
    } else {
      <h2>"How it works"</h2>
      <Introduction/>
    }
  </aside>
}

view Introduction() {
  <ol class="steps">
    <li>
      <strong>"Enter your figures."</strong>
      " They go on the fewest sheets that keep their numerals readable. Click one to change it."
    </li>
    <li>
      <strong>"Lock the approved sheets."</strong>" Nothing on them moves while they're locked."
    </li>
    <li>
      <strong>"Add a late figure."</strong>
      " The rest are redone, and each sheet that changes is listed here."
    </li>
    <li>
      <strong>"Amend, if locks are in the way."</strong>
      " Sheets take new numbers, artwork or lettering in place, and show “Approve again”. You're told first if one has to be reopened."
    </li>
  </ol>
  <button disabled={desk.set.sheets.is_empty()} on.click={desk.track_from_here()}>
    "Track changes without locking"
  </button>
}

action copy_list(text: Text) {
  skip if running

  if await Clipboard.write(text) {
    toasts.show("Copied the list.")
  } else {
    toasts.show("This browser wouldn't copy it.", kind: :error)
  }
}

view Changes(baseline: DrawingSet) {
  live renumbered = desk.changes.filter(change => change is :renumbered(..))
  live redone = desk.changes.filter(change => change is not :renumbered(..))
  live figures = wording.renumbered_figures(baseline, desk.set)

  if desk.changes.is_empty() {
    <p class="muted">
      "None so far. Add or change a figure, and each sheet that then differs is listed here. If locked sheets are in the way, you can amend them."
    </p>
    return
  }
  <ul class="changes">
    for change in @redone key wording.subject(change) {
      <li>
        <p><strong>{wording.subject(change)}</strong>" "<Verdict change={change}/></p>
        <p class="detail">{wording.detail(change, baseline, desk.set)}</p>
      </li>
    }
  </ul>
  if not @renumbered.is_empty() {
    <h3>"Only the number at the top changes"</h3>
    <ul class="renumbered">
      for change in @renumbered key wording.subject(change) {
        <li>{wording.detail(change, baseline, desk.set)}</li>
      }
    </ul>
  }
  if not @figures.is_empty() {
    <h3>{wording.renumbered_heading}</h3>
    <ul class="renumbered-figures">
      for line in @figures { <li>{line}</li> }
    </ul>
  }
  <div class="row">
    <button disabled={desk.set.sheets.is_empty()} on.click={printing.print(only_changed: true)}>
      <Icon name={icons.printer}/>"Print these"
    </button>
    <button on.click={copy_list(wording.report(desk.changes, baseline, desk.set).join("\n"))}>
      <Icon name={icons.clipboard_copy}/>"Copy list"
    </button>
    <button
      data-tip="Empties the list, and tracks changes from here"
      on.click={desk.track_from_here()}
    >
      <Icon name={icons.check}/>"Mark as sent"
    </button>
  </div>
}

pub view Verdict(change: Change) {
  <span class="verdict" data-verdict={wording.verdict(change)}>{wording.verdict(change)}</span>
}
