// Every figure in one table, where several can be linked at once.
import icons { Icon }
import extra/data_table { column }
import ../desk
import ../rules/brief { Bond }
import ../rules/geometry { mm }
import ../rules/links
import ../schedule { Line }
import ./dialogs

const columns = [
  column("caption", "Figure", width: 90),
  column("title", "Title", width: 170),
  column("drawn", "As drawn", sortable: false, width: 150),
  column("lettering", "Lettering", width: 95),
  column("sheet", "Sheet", width: 85),
  column("scale", "Scale", width: 110),
  column("numerals", "On paper", width: 105),
  column("same_sheet", "Same sheet", sortable: false, width: 130, cell_class: "wrap"),
  column("same_scale", "Same scale", sortable: false, width: 100, cell_class: "wrap"),
]

pub view FigureTable() {
  live lines = schedule.lines(desk.set)
  live table =
    data_table.table(@lines, line => "{line.id}", columns, is_paged: false, selectable: true)
  live ticked = @table.selected_rows().map(line => line.id)

  // The ticks stay unless the link is made, which may be by an amendment.
  action link(bond: Bond) {
    skip if running

    (ids, before) = (copy @ticked, copy desk.brief.links)
    is_made = desk.revise(brief => links.join(edit brief, bond, ids))
    await until desk.waiting is none
    if is_made or desk.brief.links != before { @table.clear_selection() }
  }

  fn unlink() {
    ids = copy @ticked
    desk.revise(brief => for bond in Bond.all { links.release(edit brief, bond, ids) })
    @table.clear_selection()
  }

  <div class="figure-table">
    <div class="row">
      <span class="muted apart">
        if @ticked.is_empty() {
          "Tick the views that belong together."
        } else {
          "{@ticked.size} ticked"
        }
      </span>
      <button disabled={@ticked.size < 2} on.click={link(:sheet)}>
        <Icon name={icons.paperclip}/>"Share a sheet"
      </button>
      <button disabled={@ticked.size < 2} on.click={link(:scale)}>
        <Icon name={icons.link}/>"Share a scale"
      </button>
      <button disabled={@ticked.is_empty()} on.click={unlink()}>
        <Icon name={icons.unlink}/>"Unlink"
      </button>
    </div>
    <data_table.Table table={@table} label="All figures">
      view cell(line, field) {
        match field {
          "caption" => <button
            class="link"
            aria-label="Edit {line.caption}"
            on.click={dialogs.open(:figure(line.id))}
          >
            {line.caption}
          </button>
          "lettering" => "{mm(line.lettering)} mm"
          "sheet" => <SheetCell line={line}/>
          "scale" => if line.is_fixed { "{line.scale}%, fixed" } else { "{line.scale}%" }
          "numerals" => "{mm(line.numerals)} mm"
          else => "{@table.cell_text(line, field)}"
        }
      }
    </data_table.Table>
  </div>
}

view SheetCell(line: Line) {
  <span class="sheet-cell">
    if line.is_locked {
      <span role="img" aria-label="Locked" data-tip="Locked"><Icon name={icons.lock}/></span>
    }
    if line.is_sideways {
      <span role="img" aria-label="Sideways" data-tip="Sideways">
        <Icon name={icons.rotate_ccw}/>
      </span>
    }
    "{line.sheet}"
  </span>
}
