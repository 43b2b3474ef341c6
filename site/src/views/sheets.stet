// The whole set, laid out as on a table.
import ../desk
import ../rules/sheet { Sheet }
import ./sheet_drawing { SheetDrawing }

pub view Sheets() {
  <ol class="sheets">
    for index, sheet in desk.set.sheets key index { <SheetCard index={index} sheet={sheet}/> }
  </ol>
}

view SheetCard(index: Size, sheet: Sheet) {
  <li class="sheet">
    <SheetDrawing sheet={sheet} format={desk.office.format} heading={desk.set.heading(index)}/>
    <header>
      <h3>"Sheet {index + 1}"</h3>
      if sheet.is_sideways { <span class="muted">"sideways"</span> }
    </header>
  </li>
}
