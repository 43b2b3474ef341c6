import ./editing
import ./examples { drawn }

type Id = Int where 0 <= it < 6
type Ids = List<Id> where it.size <= 3
type Step = link(Bond, Ids) | unlink(Bond, Ids) | choose(Bond, Id, Ids) | replace_figure(Id)

fn figure(id: Int) -> Figure { Figure { ..drawn("{id + 1}", 50.0, 50.0), id } }

// In the model, figures that are linked have the same color.
test "links agree with coloring each group of figures" (steps: [Step; 12]) {
  var brief = Brief { figures: List.filled_by(6, id => figure(id)) }
  var colors = List.filled(2, List.filled_by(6, id => Int(id)))
  for turn, step in steps {
    unused = 10 * (Int(turn) + 1)
    match step {
      :link(bond, ids) => {
        join(edit brief, bond, ids.map(id => Int(id)))
        blend(edit colors[Int(bond)], ids)
      }
      :unlink(bond, ids) => {
        release(edit brief, bond, ids.map(id => Int(id)))
        for id in ids { colors[Int(bond)][id] = unused + id }
      }
      :choose(bond, own, wanted) => {
        set_partners(edit brief, bond, own, wanted.map(id => Int(id)))
        edit row = colors[Int(bond)]
        for id in 0..6 {
          if id != own and row[id] == row[own] and not wanted.has(id) { row[id] = unused }
        }

        blend(edit row, wanted + [own])
      }
      :replace_figure(id) => {
        editing.remove(edit brief, id)
        editing.put(edit brief, figure(id))
        for edit row in colors { row[id] = unused }
      }
    }

    for bond in Bond.all {
      row = colors[Int(bond)]
      for id in 0..6 {
        expect partners(brief, bond, id)
          == brief.figures.filter(it => it.id != id and row[it.id] == row[id])
      }
    }
  }
}

fn blend(edit colors: List<Int>, ids: [Id]) {
  blended = ids.map(id => colors[id])
  for edit color in colors {
    if blended.has(color) { color = blended[0] }
  }
}
