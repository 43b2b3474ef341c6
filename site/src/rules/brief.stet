// All that the illustrator enters. Sheets are worked out from this.
import ./figure { Figure }
import ./office { Office }

pub type Bond = sheet | scale

// The figures with these ids have to share a sheet, or a scale.
pub data Link { bond: Bond, ids: List<Int> }

pub data Brief { office: Office = Office {}, figures: List<Figure> = [], links: List<Link> = [] }

// The positions of a link's figures, in figure order.
pub fn Brief.positions(self, link: Link) -> List<Int> {
  var found = List<Int>()
  for position, figure in @figures {
    if link.ids.has(figure.id) { found.push(position) }
  }

  found
}
