// Making and breaking the links between figures.
import ./brief { Bond, Brief, Link }
import ./figure { Figure }

// The other figures that have to share a sheet or a scale with this one, in figure order.
pub fn partners(brief: Brief, bond: Bond, id: Int) -> List<Figure> {
  links = brief.links.filter(link => link.bond == bond and link.ids.has(id))
  brief.figures.filter(figure => figure.id != id and links.any(link => link.ids.has(figure.id)))
}

// Links the figures, along with any that they were already linked to.
pub fn join(edit brief: Brief, bond: Bond, ids: [Int]) {
  var joined = Set.of(ids), others = List<Link>()
  for link in brief.links {
    if link.bond == bond and link.ids.any(id => ids.has(id)) {
      for id in link.ids { _ = joined.add(id) }
    } else {
      others.push(link)
    }
  }

  if joined.size > 1 { others.push(Link { bond, ids: joined.keys().sorted() }) }
  brief.links = others
}

// Frees the figures, and leaves their partners linked to each other.
pub fn release(edit brief: Brief, bond: Bond, ids: [Int]) {
  for edit link in brief.links {
    if link.bond == bond { link.ids.retain(id => not ids.has(id)) }
  }

  brief.links.retain(link => link.ids.size > 1)
}

// Any partners that are dropped stay linked to each other.
pub fn set_partners(edit brief: Brief, bond: Bond, id: Int, wanted: [Int]) {
  current = partners(brief, bond, id).map(figure => figure.id)
  if current.sorted() == wanted.sorted() { return }
  dropped = current.filter(other => not wanted.has(other))
  release(edit brief, bond, dropped)
  join(edit brief, bond, dropped)
  join(edit brief, bond, [id] + wanted)
}
