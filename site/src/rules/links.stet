// Making and breaking the links between figures.
import ./brief { Bond, Brief, Link }
import ./figure { Figure }

// The check only keeps the links that a brief has, so it would miss one that an edit lost.
pub spec fn are_linked(links: [Link], bond: Bond, a: Int, b: Int) -> Bool {
  a != b and any link in links { link.bond == bond and link.ids.has(a) and link.ids.has(b) }
}

// The other figures that have to share a sheet or a scale with this one, in figure order.
pub fn partners(brief: Brief, bond: Bond, id: Int) -> List<Figure> {
  claim every figure in result { are_linked(brief.links, bond, id, figure.id) }

  links = brief.links.filter(link => link.bond == bond and link.ids.has(id))
  brief.figures.filter(figure => figure.id != id and links.any(link => link.ids.has(figure.id)))
}

// Links the figures, along with any that they were already linked to.
pub fn join(edit brief: Brief, bond: Bond, ids: [Int]) {
  claim brief.figures == old brief.figures and brief.office == old brief.office
  claim every a in ids {
    every b in ids { a == b or are_linked(brief.links, bond, a, b) }
  }

  claim every kind: Bond {
    every a: Int {
      every b: Int {
        if are_linked(old brief.links, kind, a, b) { are_linked(brief.links, kind, a, b) }
      }
    }
  }

  var joined = Set.of(ids), others = List<Link>()
  for at, link in brief.links {
    invariant every id in ids { joined.has(id) }
    invariant every done in brief.links[..at] {
      others.has(done) or done.bond == bond and every id in done.ids { joined.has(id) }
    }

    if link.bond == bond and link.ids.any(id => ids.has(id)) {
      for id in link.ids { _ = joined.add(id) }
    } else {
      others.push(link)
    }
  }

  members = joined.keys().sorted()
  if members.size > 1 { others.push(Link { bond, ids: members }) }
  brief.links = others
}

// Frees the figures, and leaves their partners linked to each other.
pub fn release(edit brief: Brief, bond: Bond, ids: [Int]) {
  claim brief.figures == old brief.figures and brief.office == old brief.office
  claim every kind: Bond {
    every a: Int {
      every b: Int {
        is_freed = kind == bond and (ids.has(a) or ids.has(b))
        are_linked(brief.links, kind, a, b)
          == (are_linked(old brief.links, kind, a, b) and not is_freed)
      }
    }
  }

  for edit link in brief.links {
    if link.bond == bond { link.ids.retain(id => not ids.has(id)) }
  }

  brief.links.retain(link => link.ids.size > 1)
}

// Any partners that are dropped stay linked to each other.
pub fn set_partners(edit brief: Brief, bond: Bond, id: Int, wanted: [Int]) {
  claim brief.figures == old brief.figures and brief.office == old brief.office
  claim every other in wanted { other == id or are_linked(brief.links, bond, id, other) }

  // Only a link to one of the figure's partners can be broken.
  claim every kind: Bond {
    every a: Int {
      every b: Int {
        is_partner = kind == bond
          and (are_linked(old brief.links, bond, id, a) or are_linked(old brief.links, bond, id, b))
        if are_linked(old brief.links, kind, a, b) and not is_partner {
          are_linked(brief.links, kind, a, b)
        }
      }
    }
  }

  current = partners(brief, bond, id).map(figure => figure.id)
  if current.sorted() == wanted.sorted() { return }
  dropped = current.filter(other => not wanted.has(other))
  prove every other in dropped { are_linked(brief.links, bond, id, other) }
  release(edit brief, bond, dropped)
  join(edit brief, bond, dropped)
  join(edit brief, bond, [id] + wanted)
}
