// The whole set, laid out as on a table.
import icons { Icon }
import ../desk
import ../printing
import ../rules/geometry { mm }
import ../rules/sheet { Placement, Sheet }
import ./changes_panel { Verdict }
import ./dialogs
import ./sheet_drawing { Frame, SheetDrawing }

pub view Sheets() {
  <ol
    class="sheets on-{desk.office.format.paper.name}"
    class.only-changed={printing.is_only_changed}
  >
    for index, sheet in desk.set.sheets key index { <SheetCard index={index} sheet={sheet}/> }
  </ol>
}

view SheetCard(index: Size, sheet: Sheet) {
  <li class="sheet" class.locked={sheet.is_locked} class.unapproved={sheet.needs_approval()}>
    <SheetDrawing sheet={sheet} format={desk.office.format} heading={desk.set.heading(index)}>
      for placed in sheet.placements key placed.figure.id { <FigureButton placed={placed}/> }
    </SheetDrawing>
    if desk.changes.first_where(it => it.index() == index) is some(change) {
      <Verdict change={change}/>
    }
    <header>
      <div class="sheet-name">
        <h3>"Sheet {index + 1}"</h3>
        if sheet.is_sideways { <span class="muted">"sideways"</span> }
      </div>
      <button
        class="ghost icon small enlarge"
        aria-label="Enlarge sheet {index + 1}"
        data-tip="Enlarge"
        on.click={dialogs.open(:sheet(index))}
      >
        <Icon name={icons.zoom_in}/>
      </button>
      <LockButton index={index} is_locked={sheet.is_locked}/>
    </header>
    if sheet.needs_approval() { <ApprovalMark index={index}/> }
  </li>
}

view FigureButton(placed: Placement) {
  live figure = placed.figure

  fn edit_figure() { dialogs.open(:figure(@figure.id)) }

  <Frame
    class="figure-button"
    at={placed.outline}
    role="button"
    tabindex="0"
    aria-label="Edit {@figure.number.caption()}"
    data-tip="{@figure.name()}: {placed.scale}%, {mm(@figure.lettering_at(placed.scale))} mm numerals"
    on.click={edit_figure()}
    on.keydown.enter.prevent={edit_figure()}
    on.keydown.space.prevent={edit_figure()}
  />
}

pub view LockButton(index: Size, is_locked: Bool) {
  live verb = if is_locked { "Unlock" } else { "Lock" }

  <button
    class="small lock"
    class.is-on={is_locked}
    aria-label="{@verb} sheet {index + 1}"
    on.click={desk.set_locked(index, not is_locked)}
  >
    if is_locked { <Icon name={icons.lock}/>"Locked" } else { <Icon name={icons.lock_open}/>"Lock" }
  </button>
}

// To lock a sheet again approves it as it is now.
pub view ApprovalMark(index: Size) {
  <p class="approval">
    <strong>"Approve again"</strong>
    <button
      class="small"
      aria-label="Approve sheet {index + 1}"
      on.click={desk.set_locked(index, true)}
    >
      "Approve"
    </button>
  </p>
}
