// The sheets on the screen are the ones that print. The style sheet gives each a page of its own.
import widgets/dialog
import ./artwork/pictures
import ./desk
import ./rules/figure { Figure }
import ./rules/wording

pub var is_only_changed = false

pub action print(only_changed: Bool = false) {
  skip if running

  lacking = figures_without_artwork(only_changed)
  if not lacking.is_empty() {
    question = "Print without the artwork of {wording.captions(lacking)}?"
    if not await dialog.confirm(question, detail: explain(lacking), accept: "Print anyway") {
      return
    }
  }

  @is_only_changed = only_changed
  await next_draw()
  Window.print()
}

fn explain(lacking: [Figure]) -> Text {
  var notes = List<Text>()
  if lacking.any(figure => figure.artwork is none) {
    notes.push("Sketches aren't printed, so a figure with no artwork is only a dashed outline.")
  }

  unloaded = lacking.filter(figure => pictures.showing(figure) is :unloaded)
  if not unloaded.is_empty() {
    notes.push(
      "The artwork of {wording.captions(unloaded)} is still loading, or it's missing from this browser and has to be attached again."
    )
  }

  unusable = lacking.filter(figure => pictures.showing(figure) is :unusable)
  if not unusable.is_empty() {
    notes.push(
      "The artwork of {wording.captions(unusable)} is damaged, too large or unclear about which way up it is, so it has to be replaced."
    )
  }

  misshapen = lacking.filter(figure => pictures.showing(figure) is :misshapen)
  if not misshapen.is_empty() {
    notes.push(
      "The artwork of {wording.captions(misshapen)} is tagged for a quarter turn, so it would be out of shape. Attach it again."
    )
  }

  blank = lacking.filter(figure => pictures.showing(figure) is :blank(_))
  if not blank.is_empty() {
    notes.push("The artwork of {wording.captions(blank)} is blank.")
  }

  notes.join(" ")
}

// The figures on the sheets being printed whose artwork wouldn't be on the paper.
pub fn figures_without_artwork(only_changed: Bool) -> List<Figure> {
  sheets = if only_changed {
    desk.changes.filter_map(change => change.index()).map(index => desk.set.sheets[index])
  } else {
    desk.set.sheets
  }

  sheets
    .flat_map(sheet => sheet.figures())
    .filter(figure => pictures.showing(figure) is not :drawn(_))
}

// The browser's own Print command should get the whole set again.
task forget_choice {
  loop {
    await Window.wait_for(["afterprint"])
    @is_only_changed = false
  }
}
