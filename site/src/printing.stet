// The sheets on the screen are the ones that print. The style sheet gives each a page of its own.
import widgets/dialog
import ./artwork/pictures { Showing }
import ./desk
import ./rules/figure { Figure }
import ./rules/wording

pub var is_only_changed = false

pub action print(only_changed: Bool = false) {
  skip if running

  lacking = figures_without_artwork(only_changed)
  if not lacking.is_empty() {
    question = "Print without the artwork of {wording.captions(lacking)}?"
    if not await dialog.confirm(question, detail: explain(lacking), accept: "Print anyway") {
      return
    }
  }

  @is_only_changed = only_changed
  await next_draw()
  Window.print()
}

// Why a figure's artwork wouldn't be on the paper. Print gives its reasons in this order.
type Lack = absent | unloaded | unusable | misshapen | blank

table lack_in(showing: Showing) -> Lack? {
  :drawn(_)  => none
  :absent    => :absent
  :unloaded  => :unloaded
  :unusable  => :unusable
  :misshapen => :misshapen
  :blank(_)  => :blank
}

fn lack_of(figure: Figure) -> Lack? { lack_in(pictures.showing(figure)) }

fn Lack.explain(self, figures: [Figure]) -> Text {
  artwork = "The artwork of {wording.captions(figures)}"
  match self {
    :absent => "Sketches aren't printed, so a figure with no artwork is only a dashed outline."
    :unloaded =>
      "{artwork} is still loading, or it's missing from this browser and has to be attached again."
    :unusable => "{artwork} is damaged, too large or unclear about which way up it is, so it has to be replaced."
    :misshapen =>
      "{artwork} is tagged for a quarter turn, so it would be out of shape. Attach it again."
    :blank => "{artwork} is blank."
  }
}

fn explain(lacking: [Figure]) -> Text {
  var notes = List<Text>()
  for lack in Lack.all {
    figures = lacking.filter(figure => lack_of(figure) == lack)
    if not figures.is_empty() { notes.push(lack.explain(figures)) }
  }

  notes.join(" ")
}

// The figures on the sheets being printed whose artwork wouldn't be on the paper.
pub fn figures_without_artwork(only_changed: Bool) -> List<Figure> {
  sheets = if only_changed {
    desk.changes.filter_map(change => change.index()).map(index => desk.set.sheets[index])
  } else {
    desk.set.sheets
  }

  sheets.flat_map(sheet => sheet.figures()).filter(figure => lack_of(figure) is not none)
}

// The browser's own Print command should get the whole set again.
task forget_choice {
  loop {
    await Window.wait_for(["afterprint"])
    @is_only_changed = false
  }
}
