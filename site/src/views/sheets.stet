// The whole set, laid out as on a table.
import icons { Icon }
import ../desk
import ../rules/sheet { Sheet }
import ./sheet_drawing { SheetDrawing }

pub view Sheets() {
  <ol class="sheets">
    for index, sheet in desk.set.sheets key index { <SheetCard index={index} sheet={sheet}/> }
  </ol>
}

view SheetCard(index: Size, sheet: Sheet) {
  <li class="sheet" class.locked={sheet.is_locked}>
    <SheetDrawing sheet={sheet} format={desk.office.format} heading={desk.set.heading(index)}/>
    <header>
      <h3>"Sheet {index + 1}"</h3>
      if sheet.is_sideways { <span class="muted">"sideways"</span> }
      <LockButton index={index} is_locked={sheet.is_locked}/>
    </header>
  </li>
}

pub view LockButton(index: Size, is_locked: Bool) {
  live verb = if is_locked { "Unlock" } else { "Lock" }

  <button
    class="small lock"
    class.is-on={is_locked}
    aria-label="{@verb} sheet {index + 1}"
    on.click={desk.set_locked(index, not is_locked)}
  >
    if is_locked { <Icon name={icons.lock}/>"Locked" } else { <Icon name={icons.lock_open}/>"Lock" }
  </button>
}
