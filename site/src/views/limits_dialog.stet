// Takes the receiving office's limits, and shows the first sheet as they would make it.
import widgets/dialog
import ../desk
import ../rules/brief { Brief }
import ../rules/figure { Lettering }
import ../rules/geometry { mm }
import ../rules/office { CaptionHeight, Format, LargestScale, Margin, Office, Paper, leading }
import ../rules/promises
import ../rules/sheet { Sheet }
import ./dialogs
import ./forecast { Forecast, Prospect }
import ./sheet_drawing { SheetDrawing }
import ./unsaved { Unsaved }

// A field is none while it's blank or can't be read.
data LimitsForm {
  paper: Paper,
  top: Margin?,
  left: Margin?,
  right: Margin?,
  bottom: Margin?,
  caption_height: CaptionHeight?,
  min_lettering: Lettering?,
  gap: Margin?,
  largest_scale: LargestScale?,
}

fn LimitsForm.new(office: Office) -> LimitsForm {
  Office { format, min_lettering, gap, largest_scale } = office
  Format { paper, top, left, right, bottom, caption_height } = format
  LimitsForm { paper, top, left, right, bottom, caption_height, min_lettering, gap, largest_scale }
}

// An Office may still have such a gap, so that a job that was saved with one opens.
fn LimitsForm.has_narrow_gap(self) -> Bool { @gap is some(gap) and gap <= leading }

fn LimitsForm.office(self) -> Office? {
  claim if result is some(office) { promises.sets_captions_apart(office) }

  if @has_narrow_gap() { return none }
  Office {
    format: Format {
      paper: @paper,
      top: try @top,
      left: try @left,
      right: try @right,
      bottom: try @bottom,
      caption_height: try @caption_height,
    },
    min_lettering: try @min_lettering,
    gap: try @gap,
    largest_scale: try @largest_scale,
  }
}

fn read_form(entry: LimitsForm, is_outdated: Bool) -> Prospect {
  if is_outdated {
    return :unknown(
      "The limits have been changed in another tab. Cancel, and start from how they are now."
    )
  }

  if entry.has_narrow_gap() {
    return :unknown(
      "The gap has to be over {mm(leading)} mm. A caption is {mm(leading)} mm from its own figure, and has to be farther than that from any other."
    )
  }

  office = entry.office() else return :unknown(
    "Fill in every limit, with one decimal place at most. A margin can be up to 90 mm, a gap 3.1 to 90 mm, a caption 1 to 30 mm, and the largest scale 10 to 400%."
  )
  :known(desk.job.outcome_of(Brief { ..desk.brief, office }))
}

pub view LimitsDialog() {
  var entry = LimitsForm(desk.office)
  var as_opened = desk.office

  // Every field is saved, so an outdated form would take back another tab's change.
  live is_outdated = desk.office != @as_opened
  live prospect = read_form(@entry, @is_outdated)

  if @entry != LimitsForm(desk.office) { <Unsaved/> }
  <dialog.AlertDialog
    class="wide-dialog"
    aria-label="The office's limits"
    on.close={dialogs.close()}
  >
    <form on.submit={dialogs.accept(@prospect)}>
      <h2>"The office's limits"</h2>
      <div class="two-sides">
        <Fields entry={edit @entry}/>
        <div class="preview">
          if @prospect is :known(:ready(job)) {
            format = job.set.brief.office.format
            first: read Sheet? = job.set.sheets.first()
            <SheetDrawing
              sheet={first else Sheet { placements: [] }}
              format={format}
              heading={if first is none { "1/1" } else { job.set.heading(0) }}
            />
            <p class="landing">"{format.sight().extent().text()} inside the margins"</p>
          }
          <Forecast prospect={@prospect} on.amend={dialogs.finish(value)}/>
        </div>
      </div>
      <footer>
        <button
          type="button"
          class="ghost apart"
          on.click={@entry = LimitsForm(Office { format: Format { paper: @entry.paper } })}
        >
          "Use the usual limits"
        </button>
        <button type="button" class="ghost" on.click={dialogs.close()}>"Cancel"</button>
        <button class="primary" disabled={@prospect is not :known(:ready(_))}>
          "Apply and redo"
        </button>
      </footer>
    </form>
  </dialog.AlertDialog>
}

view Fields(edit entry: LimitsForm) {
  <div class="fields in-pairs">
    <label>
      "Paper"
      <select value={edit @entry.paper}>
        for paper in Paper.all { <option value={paper.name}>{paper.label}</option> }
      </select>
    </label>
    <label>
      "Minimum lettering (mm)" <input inputmode="decimal" value={edit @entry.min_lettering}/>
    </label>
    <label>"Top margin (mm)" <input inputmode="decimal" value={edit @entry.top}/></label>
    <label>"Bottom margin (mm)" <input inputmode="decimal" value={edit @entry.bottom}/></label>
    <label>"Left margin (mm)" <input inputmode="decimal" value={edit @entry.left}/></label>
    <label>"Right margin (mm)" <input inputmode="decimal" value={edit @entry.right}/></label>
    <small class="span-all muted">
      "The usual limits follow PCT Rule 11 and 37 CFR 1.84. Check them against your office's current rules."
    </small>
    <label>"Gap between figures (mm)" <input inputmode="decimal" value={edit @entry.gap}/></label>
    <label>
      "Caption height (mm)" <input inputmode="decimal" value={edit @entry.caption_height}/>
    </label>
    <label>
      "Largest scale (%)" <input inputmode="numeric" value={edit @entry.largest_scale}/>
    </label>
    <small class="muted">
      "Figures grow this far into spare room, and past it only if their lettering needs to."
    </small>
  </div>
}
