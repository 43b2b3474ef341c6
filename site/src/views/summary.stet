// The few numbers by which a set is judged.
import ../desk
import ../rules/geometry { mm }
import ../rules/sheet { all_placements }

pub view Summary() {
  live sheets = desk.set.sheets
  live unapproved = @sheets.count(it => it.needs_approval())
  live smallest = all_placements(@sheets).map(it => it.figure.lettering_at(it.scale)).min()

  <dl class="summary">
    <div><dt>"Figures"</dt><dd>"{desk.brief.figures.size}"</dd></div>
    <div><dt>"Sheets"</dt><dd>"{@sheets.size}"</dd></div>
    <div><dt>"Sideways"</dt><dd>"{@sheets.count(it => it.is_sideways)}"</dd></div>
    <div><dt>"Locked"</dt><dd>"{@sheets.count(it => it.is_locked)}"</dd></div>
    if @unapproved > 0 {
      <div class="unapproved"><dt>"To approve again"</dt><dd>"{@unapproved}"</dd></div>
    }
    if @smallest is some(smallest) {
      <div><dt>"Smallest numerals"</dt><dd>"{mm(smallest)} mm"</dd></div>
    }
  </dl>
}
