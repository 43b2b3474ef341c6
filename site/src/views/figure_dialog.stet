// Adds a figure or changes one, and shows the sheet that it would land on.
import text_search
import widgets/combobox { MultiSelect, Option }
import widgets/dialog
import ../desk
import ../figure_form { FigureForm, LinkField, link_label }
import ../rules/brief { Bond }
import ../rules/drawing_set { DrawingSet }
import ../rules/editing
import ../rules/figure { Figure }
import ../rules/geometry { mm }
import ./artwork_field { ArtworkField }
import ./dialogs
import ./forecast { Forecast, Prospect }
import ./sheet_drawing { Frame, SheetDrawing }
import ./unsaved { Unsaved }

fn form_for(id: Int?) -> FigureForm {
  figure =
    desk.brief.figures.first_where(it => id == it.id) else return FigureForm.next_in(desk.brief)
  FigureForm.about(figure, desk.brief)
}

fn read_form(entry: FigureForm, is_outdated: Bool) -> Prospect {
  if is_outdated {
    return :unknown(
      "This figure has been changed or removed in another tab. Cancel, and start from how it is now."
    )
  }

  brief = entry.brief(desk.job) catch mistake { return :unknown(mistake.explain()) }
  :known(desk.job.outcome_of(brief))
}

pub view FigureDialog(id: Int?) {
  var entry = form_for(id)
  var as_opened = form_for(id)
  var is_reading = false
  var inserted = 0

  // Every field is saved, so an outdated form would take back another tab's change.
  live is_outdated = id is not none and form_for(id) != @as_opened
  live prospect = read_form(@entry, @is_outdated)
  live is_ready = @prospect is :known(:ready(_)) and not @is_reading
  live original = desk.brief.figures.first_where(it => id == it.id)?.number
  live title = @original?.caption() else "Add a figure"
  live is_locked =
    desk.set.sheets.any(sheet => sheet.is_locked and id is some(own) and sheet.has(own))

  fn save_and_go_on() {
    :known(:ready(job)) = copy @prospect else return
    desk.adopt(job)
    @entry = FigureForm.next_in(desk.brief)
    @inserted += 1
    Window.focus("figure-number")
  }

  fn remove(own: Int) {
    desk.revise(brief => editing.remove(edit brief, own))
    dialogs.close()
  }

  if @entry != form_for(id) { <Unsaved/> }
  <dialog.AlertDialog class="wide-dialog" aria-label={@title} on.close={dialogs.close()}>
    <form on.submit={dialogs.accept(@prospect)}>
      <h2>{@title}</h2>
      <div class="two-sides">
        // A MultiSelect keeps its own copy of what's typed, which only a new key empties.
        <Fields key={@inserted} entry={edit @entry}>
          <ArtworkField entry={edit @entry} is_reading={edit @is_reading}/>
        </Fields>
        <div class="preview">
          if @prospect is :known(:ready(job)) and @entry.figure(desk.job) is some(figure) {
            <Landing set={job.set} id={figure.id}/>
          }
          <Forecast
            prospect={@prospect}
            can_amend={not @is_reading}
            on.amend={dialogs.finish(value)}
          />
          if @is_locked and @is_ready {
            <p class="muted">"Its sheet is locked, so a change that prints needs an amendment."</p>
          }
        </div>
      </div>
      <footer>
        if id is some(own) {
          <button
            type="button"
            class="ghost danger apart"
            disabled={@is_outdated}
            on.click={remove(own)}
          >
            "Remove"
          </button>
        }
        <button type="button" class="ghost" on.click={dialogs.close()}>"Cancel"</button>
        if id is none {
          <button type="button" disabled={not @is_ready} on.click={save_and_go_on()}>
            "Insert and add another"
          </button>
        }
        <button class="primary" disabled={not @is_ready}>
          if id is none { "Insert and redo the rest" } else { "Save and redo the rest" }
        </button>
      </footer>
    </form>
  </dialog.AlertDialog>
}

view Fields(edit entry: FigureForm, children: view()) {
  <div class="fields">
    <label>
      "Number" <input id="figure-number" autocomplete="off" value={edit @entry.number}/>
    </label>
    <label class="span-2">
      "Title"
      <input autocomplete="off" placeholder="Optional, and not printed" value={edit @entry.title}/>
    </label>
    if @entry.taken_number(desk.brief) is some(number) {
      <label class="span-all">
        <input type="checkbox" checked={edit @entry.renumbers}/>
        "Renumber from {number.caption()} on, to make room"
      </label>
    }
    <label>"Width (mm)" <input inputmode="decimal" value={edit @entry.width}/></label>
    <label>"Height (mm)" <input inputmode="decimal" value={edit @entry.height}/></label>
    <label>"Lettering (mm)" <input inputmode="decimal" value={edit @entry.lettering}/></label>
    <small class="span-all muted">
      "Measure it as drawn: a box round the whole figure, and the height of its smallest numeral."
    </small>
    <Partners bond={:sheet} own_id={@entry.id} field={edit @entry.same_sheet}/>
    <Partners bond={:scale} own_id={@entry.id} field={edit @entry.same_scale}/>
    <label>
      "Fixed scale (%)"
      <input
        inputmode="numeric"
        autocomplete="off"
        placeholder="Optional"
        aria-invalid={@entry.has_bad_scale()}
        value={edit @entry.fixed_scale}
      />
    </label>
    <label class="span-2 beside-field">
      <input type="checkbox" checked={edit @entry.stays_upright}/>"Never turn it sideways"
    </label>
    children()
  </div>
}

fn option(figure: Figure) -> Option { Option { value: "{figure.id}", label: figure.name() } }

view Partners(bond: Bond, own_id: Int?, edit field: LinkField) {
  live label = link_label(bond)
  live others = desk.brief.figures.filter(figure => own_id != figure.id)

  <div class="span-all partners">
    <span aria-hidden="true">{@label}</span>
    <MultiSelect
      aria-label={@label}
      aria-invalid={@field.ids(own_id, desk.brief) is none}
      chosen={@others.filter(figure => @field.picked.has(figure.id)).map(option)}
      options={@others.map(option).filter(it => text_search.contains(it.label, @field.typed))}
      on.search={@field.typed = value}
      on.change={@field.picked = value.filter_map(chosen => chosen.value.to_int())}
    />
  </div>
}

view Landing(set: DrawingSet, id: Int) {
  index = set.sheets.find_where(sheet => sheet.has(id)) else return
  placed = set.sheets[index].placements.first_where(it => it.figure.id == id) else return

  <SheetDrawing
    sheet={set.sheets[index]}
    format={set.brief.office.format}
    heading={set.heading(index)}
  >
    <Frame class="highlight" at={placed.outline}/>
  </SheetDrawing>
  <p class="landing">
    "Sheet {index + 1} at {placed.scale}%, with {mm(placed.figure.lettering_at(placed.scale))} mm numerals"
  </p>
}
