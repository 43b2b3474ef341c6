// Things about the set that the illustrator may want to put right, each with a button that does.
import ../desk
import ../layout/arrange { fewest_sheets }
import ../rules/check
import ../rules/editing

pub view Hints() {
  // To unlock a sheet moves nothing, but it may leave room to do better.
  live saving = desk.set.sheets.size - fewest_sheets(desk.set)

  if @saving > 0 {
    <p class="hint">
      <span>"Redoing the unlocked sheets would save {@saving.with_noun("sheet", "sheets")}."</span>
      <button class="small" on.click={desk.revise(_ => {})}>
        "Redo them"
      </button>
    </p>
  }

  // Only a job that was edited by hand can have such a sheet.
  if desk.set.sheets.find_where(sheet => not check.reads_plainly(sheet)) is some(index) {
    <p class="hint">
      <span>"Sheet {index + 1} has a caption away from its figure, or figures out of order."</span>
      if desk.set.sheets[index].is_locked {
        <span>"Unlock it to redo it."</span>
      } else {
        <button class="small" on.click={desk.revise(_ => {})}>
          "Redo it"
        </button>
      }
    </p>
  }
  if editing.gaps(desk.brief).first() is some(skipped) {
    <p class="hint">
      <span>"There is no FIG. {skipped}, and offices want consecutive numbers."</span>
      <button class="small" on.click={desk.revise(brief => editing.close_gaps(edit brief))}>
        "Renumber"
      </button>
    </p>
  }
}
