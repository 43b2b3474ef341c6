// Arranges a patent application's figures on drawing sheets.
import icons { Icon }
import ./views/sheets { Sheets }
import ./views/summary { Summary }

view Page() {
  <div class="app">
    <header class="top-bar">
      <h1><Icon name={icons.drafting_compass}/>"Patent Drawing Sheets"</h1>
    </header>
    <div class="workspace">
      <main>
        <Summary/>
        <Sheets/>
      </main>
    </div>
  </div>
}
