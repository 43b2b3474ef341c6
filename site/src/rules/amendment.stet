// What an amendment does to the locked sheets, which are named by their places before it.
import ./figure { Number }
import ./problem { Clash }

// Why a locked sheet can't stay, even if it's amended in place.
pub type Cause =
  | format
  | gap
  | removed(Number)
  | resized(Number)
  | turned(Number)
  | small_lettering(Number)
  | caption_in_margin(Number)
  | caption_too_near(Number)
  | out_of_order
  | clash(Clash)

pub data Reopening { index: Size, cause: Cause }

// A locked sheet that's in neither list is untouched.
pub data Amendment { in_place: List<Size>, reopened: List<Reopening> }

pub fn Amendment.reopens(self, index: Size) -> Bool { @reopened.any(it => it.index == index) }

pub fn Cause.explain(self) -> Text {
  match self {
    :format => "the paper, margins or caption height would change"
    :gap => "its figures would be closer than the gap"
    :removed(number) => "{number.caption()} would be removed"
    :resized(number) => "the width or height of {number.caption()} would change"
    :turned(number) => "{number.caption()} would have to stand upright"
    :small_lettering(number) => "the lettering of {number.caption()} would be below the minimum"
    :caption_in_margin(number) => "the new caption “{number.caption()}” would cross a margin"
    :caption_too_near(number) =>
      "the new caption “{number.caption()}” would be too near another figure"
    :out_of_order => "its figures and their captions wouldn't read in order"
    :clash(clash) => clash.explain()
  }
}

// The same for several sheets at once, and so without their figures.
pub table in_general(cause: Cause) -> Str {
  :format                      => "the paper, margins or caption height would change"
  :gap                         => "their figures would be closer than the gap"
  :removed(_)                  => "each would lose a figure"
  :resized(_)                  => "a figure on each would change its width or height"
  :turned(_)                   => "a figure on each would have to stand upright"
  :small_lettering(_)          => "lettering on each would be below the minimum"
  :caption_in_margin(_)        => "a new caption on each would cross a margin"
  :caption_too_near(_)         => "a new caption on each would be too near another figure"
  :out_of_order                => "their figures and captions wouldn't read in order"
  :clash(:intruder(_))         => "another figure would come between two on each"
  :clash(:shared_sheet(..))    => "a link would bring another figure onto each"
  :clash(:shared_scale(..))    => "each shares a scale with a figure that needs a larger one"
  :clash(:two_scales(..))      => "each shares a scale with a figure that's locked at another"
  :clash(:no_room(..))         => "each shares a scale that's too large for a linked figure's sheet"
  :clash(:rescaled(..))        => "a figure on each would be fixed at another scale"
  :clash(:linked_to_fixed(..)) => "each shares a scale with a figure that's fixed at another"
}
