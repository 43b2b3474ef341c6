// One sheet close up, with the measurements for setting it out in a drawing program.
import icons { Icon }
import extra/zoomable { Zoomable }
import widgets/dialog
import ../desk
import ../rules/geometry { mm }
import ../rules/sheet { Placement }
import ./dialogs
import ./sheet_drawing { SheetDrawing }
import ./sheets { ApprovalMark, LockButton }

pub view SheetDialog(first: Size) {
  var index: Size = first

  live count = desk.set.sheets.size

  <dialog.Dialog
    class="wide-dialog close-up"
    aria-label="Sheet {@index + 1}"
    on.close={dialogs.close()}
  >
    if desk.set.sheets.get(@index) is some(sheet) {
      <div class="two-sides">
        <Zoomable
          label="Sheet"
          fills={true}
          index={@index}
          count={@count}
          on.swipe={@index = value}
        >
          <SheetDrawing
            sheet={sheet}
            format={desk.office.format}
            heading={desk.set.heading(@index)}
          />
        </Zoomable>
        <div class="particulars" class.unapproved={sheet.needs_approval()}>
          <header>
            <h2 class="apart">"Sheet {@index + 1} of {@count}"</h2>
            <button
              class="ghost icon"
              aria-label="Previous sheet"
              disabled={@index == 0}
              on.click={@index -= 1}
            >
              <Icon name={icons.chevron_left}/>
            </button>
            <button
              class="ghost icon"
              aria-label="Next sheet"
              disabled={@index + 1 == @count}
              on.click={@index += 1}
            >
              <Icon name={icons.chevron_right}/>
            </button>
            <button class="ghost icon" aria-label="Close" on.click={dialogs.close()}>
              <Icon name={icons.x}/>
            </button>
          </header>
          if sheet.is_sideways {
            <p class="muted">"Sideways, with the tops of its figures at the left."</p>
          }
          <ul>
            for placed in sheet.placements key placed.figure.id { <Particulars placed={placed}/> }
          </ul>
          if sheet.needs_approval() { <ApprovalMark index={@index}/> }
          <LockButton index={@index} is_locked={sheet.is_locked}/>
        </div>
      </div>
    } else {
      <p>"This sheet has been removed in another tab."</p>
    }
  </dialog.Dialog>
}

view Particulars(placed: Placement) {
  <li>
    <strong>{placed.figure.name()}</strong>
    <p>"{placed.scale}%, with {mm(placed.figure.lettering_at(placed.scale))} mm numerals"</p>
    <p class="muted">
      "{placed.outline.extent().text()}, at {mm(placed.outline.left)} from the left and {mm(placed.outline.top)} from the top"
    </p>
  </li>
}
