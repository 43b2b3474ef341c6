// A brief with sheets that keep every promise. The page shows and prints nothing else.
import ./brief { Brief }
import ./check
import ./promises
import ./sheet { Sheet }

// Other modules can't build or change one, so a layout only gets here by passing the checks.
pub type DrawingSet { pub readonly brief: Brief, pub readonly sheets: List<Sheet> }
  claim promises.shows_each_once(@sheets, @brief.figures)
  claim promises.is_in_figure_order(@brief.figures)
  claim every sheet in @sheets { promises.is_sound(sheet, @brief.office) }
  claim every link in @brief.links { promises.honours(@sheets, link) }

pub fn DrawingSet.empty() -> DrawingSet { DrawingSet { brief: Brief {}, sheets: [] } }

// Returns none if the sheets break a promise.
pub fn DrawingSet.checked(brief: Brief, sheets: List<Sheet>) -> DrawingSet? {
  claim (result is not none) == promises.are_all_kept(sheets, brief)
  claim if result is some(set) { set.brief == brief and set.sheets == sheets }

  passes = check.shows_each_once(sheets, brief.figures)
    and check.is_in_figure_order(brief.figures)
    and sheets.all(sheet => check.is_sound(sheet, brief.office))
    and brief.links.all(link => check.honours(sheets, link))

  if passes { DrawingSet { brief, sheets } } else { none }
}

// What's printed at the top of a sheet, such as "3/12".
pub fn DrawingSet.heading(self, index: Int) -> Text { "{index + 1}/{@sheets.size}" }

// To lock a sheet approves it as it is, even if it was locked already.
pub fn DrawingSet.set_locked(edit self, index: Size, is_locked: Bool) {
  require index < @sheets.size
  claim @brief == old @brief and @sheets.size == old @sheets.size
  claim every at, sheet in old @sheets {
    @sheets[at] == if at == index { Sheet { ..sheet, is_locked, approved: none } } else { sheet }
  }

  @sheets[index].is_locked = is_locked
  @sheets[index].approved = none
}

pub data SavedSet { brief: Brief, sheets: List<Sheet> }

// What was saved may have been edited by hand, so it's checked again as it's read.
pub DrawingSet is StandIn {
  fn stand_in(self) -> SavedSet { SavedSet { brief: @brief, sheets: @sheets } }

  fn from_stand_in(take saved: SavedSet) -> DrawingSet? {
    DrawingSet.checked(saved.brief, saved.sheets)
  }
}
