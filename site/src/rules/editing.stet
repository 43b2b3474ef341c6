// Adding, removing and renumbering a brief's figures.
import ./brief { Bond, Brief }
import ./figure { Figure, Number }
import ./links { are_linked }
import ./promises

// Adds the figure in its place, or replaces the one that has its id.
pub fn put(edit brief: Brief, figure: Figure) {
  proved require promises.suits_its_artwork(figure)
  claim is_permutation(
    brief.figures,
    (old brief.figures).filter(it => it.id != figure.id) + [figure],
  )
  claim brief.links == old brief.links and brief.office == old brief.office

  brief.figures.retain(it => it.id != figure.id)
  brief.figures.push(figure)
  brief.figures.sort_by(it => it.number.rank())
}

pub fn remove(edit brief: Brief, id: Int) {
  claim brief.figures == (old brief.figures).filter(it => it.id != id)
  claim brief.office == old brief.office
  claim every bond: Bond {
    every a: Int {
      every b: Int {
        are_linked(brief.links, bond, a, b)
          == (are_linked(old brief.links, bond, a, b) and a != id and b != id)
      }
    }
  }

  for bond in Bond.all { links.release(edit brief, bond, [id]) }
  brief.figures.retain(it => it.id != id)
}

// Like `put`, but the figures that are in the way move up by one, as far as the first free number.
// A new 8 moves 8, 8A and 9 to 9, 9A and 10, and a new 8A moves 8A to 8B.
pub fn put_and_renumber(edit brief: Brief, figure: Figure) {
  proved require promises.suits_its_artwork(figure)
  claim brief.links == old brief.links and brief.office == old brief.office
  claim brief.figures.has(figure)
  claim every before in old brief.figures {
    before.id == figure.id
      or any now in brief.figures { now == Figure { ..before, number: now.number } }
  }

  brief.figures.retain(it => it.id != figure.id)
  wanted = figure.number
  if brief.figures.any(it => it.number == wanted) and first_free(brief, wanted) is some(free) {
    for edit other in brief.figures {
      if wanted.rank() <= other.number.rank() < free.rank() {
        if wanted.letter == 0 { other.number.whole += 1 } else { other.number.letter += 1 }
      }
    }
  }

  put(edit brief, figure)
}

fn first_free(brief: Brief, from: Number) -> Number? {
  var number = from
  while brief.figures.any(
    it => it.number == number or from.letter == 0 and it.number.whole == number.whole
  ) {
    number = try if from.letter == 0 { number.next_whole() } else { number.next_letter() }
  }

  number
}

// The whole numbers that are skipped. Offices want figures to be numbered consecutively.
pub fn gaps(brief: Brief) -> List<Int> {
  var skipped = List<Int>(), last = 0
  for figure in brief.figures {
    for whole in last + 1..figure.number.whole { skipped.push(whole) }
    last = figure.number.whole
  }

  skipped
}

pub fn close_gaps(edit brief: Brief) {
  claim brief.links == old brief.links and brief.office == old brief.office
  claim brief.figures.size == old brief.figures.size
  claim every at, now in brief.figures {
    now == Figure { ..old brief.figures[at], number: now.number }
  }

  skipped = gaps(brief)
  for edit figure in brief.figures {
    figure.number.whole -= skipped.count(whole => whole < figure.number.whole)
  }
}
