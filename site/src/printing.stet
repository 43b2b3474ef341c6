// The sheets on the screen are the ones that print. The style sheet gives each a page of its own.
import widgets/dialog
import ./desk
import ./pictures
import ./rules/figure { Figure }
import ./rules/wording

pub var is_only_changed = false

pub action print(only_changed: Bool = false) {
  skip if running

  unloaded = unloaded_figures(only_changed)
  if not unloaded.is_empty() {
    question = "Print without the artwork of {wording.captions(unloaded)}?"
    detail = "It's still loading, or it's missing from this browser and has to be attached again."
    if not await dialog.confirm(question, detail: detail, accept: "Print anyway") { return }
  }

  @is_only_changed = only_changed
  await next_draw()
  Window.print()
}

// The figures that would be printed without their artwork.
pub fn unloaded_figures(only_changed: Bool) -> List<Figure> {
  sheets = if only_changed {
    desk.changes.filter_map(change => change.index()).map(index => desk.set.sheets[index])
  } else {
    desk.set.sheets
  }

  sheets
    .flat_map(sheet => sheet.figures())
    .filter(figure => figure.artwork is some(artwork) and pictures.url(artwork.digest) is none)
}

// The browser's own Print command should get the whole set again.
task forget_choice {
  loop {
    await Window.wait_for(["afterprint"])
    @is_only_changed = false
  }
}
