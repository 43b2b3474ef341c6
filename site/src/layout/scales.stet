// The scales that are still open to each figure. Linked figures are one group with one range, so
// there's no way to give them different scales.
//
// A scale is "fixed" if the illustrator typed it, and "held" if a sheet that's kept has it.
import ../rules/brief { Brief }
import ../rules/figure { Scale }
import ../rules/problem { Fixed, Problem, refuse_if_any }
import ./compose { Range }

// What gives a group its least scale. Only on `lettering` may it have any other.
pub type Basis = lettering | fixed(Fixed) | held

// `members` are positions among the brief's figures, and `cause` is the one that sets `least`.
pub data Group { members: List<Int>, range: Range, cause: Int, basis: Basis = :lettering }

pub type Scales { pub readonly groups: List<Group>, group_indexes: List<Int> }

// Refuses a fixed scale that's too small for some lettering, or is linked to another.
pub fn Scales.new(brief: Brief) -> Scales {
  var scales = Scales { groups: [], group_indexes: List.filled(brief.figures.size, 0) }
  for members in linked_positions(brief) {
    cause = members.min_by(position => brief.figures[position].lettering) else continue
    least = brief.figures[cause].least_scale(brief.office.min_lettering)
    for position in members { scales.group_indexes[position] = scales.groups.size }
    scales.groups.push(Group {
      members,
      range: Range { least, most: max(least, brief.office.largest_scale) },
      cause,
    })
  }

  var problems = List<Problem>()
  for position, figure in brief.figures {
    fixed = Fixed.of(figure) else continue
    if scales.settle(position, fixed.scale, :fixed(fixed)) { continue }
    group = scales.group_of(position)
    problems.push(
      if group.basis is :fixed(earlier) {
        :fixed_differently(earlier, fixed)
      } else {
        :fixed_too_small(fixed, brief.figures[group.cause].number, group.range.least)
      }
    )
  }

  refuse_if_any(problems)
  scales
}

// Two links that have a figure in common make one group.
fn linked_positions(brief: Brief) -> List<List<Int>> {
  var groups: List<List<Int>> = List.filled_by(brief.figures.size, position => [position])
  for link in brief.links.filter(it => it.bond is :scale) {
    linked = brief.positions(link)
    merged = groups.filter(group => group.any(it => linked.has(it))).flat_map(group => group)
    groups.retain(group => not group.any(it => linked.has(it)))
    groups.push(merged.sorted())
  }

  groups.sorted()
}

pub fn Scales.group_index(self, position: Int) -> Int { @group_indexes[position] }

pub fn Scales.group_of(self, position: Int) -> read Group { @groups[@group_indexes[position]] }

pub fn Scales.ranges(self, start: Int, end: Int) -> List<Range> {
  @group_indexes[start..end].map(index => @groups[index].range)
}

pub fn Scales.least(self, start: Int, end: Int) -> List<Scale> {
  @group_indexes[start..end].map(index => @groups[index].range.least)
}

// Leaves a figure's group just this scale. Returns false if that's too small for its lettering, or
// if the group is already fixed or held at another.
fn Scales.settle(edit self, position: Int, scale: Scale, basis: Basis) -> Bool {
  edit group = @groups[@group_indexes[position]]
  if group.basis is not :lettering { return scale == group.range.least }
  if scale < group.range.least { return false }
  group.range = Range { least: scale, most: scale }
  (group.cause, group.basis) = (position, basis)
  true
}

// A kept sheet has the figure at `position`, and so holds its whole group at this scale.
pub data Hold { position: Int, scale: Scale }

// Takes the holds in order, and stops at the first that's refused, which it returns.
pub fn Scales.hold(edit self, holds: [Hold]) -> Hold? {
  for wanted in holds {
    if not @settle(wanted.position, wanted.scale, :held) { return wanted }
  }

  none
}

// Raises each least scale as far as it can go, a percent at a time. The group that has grown least
// has the smallest lettering, so it always goes next. `has_room` is asked about each of its
// members.
pub fn Scales.grow(edit self, has_room: fn(Scales, Int) -> Bool) {
  floors = @groups.map(group => group.range.least)
  var growing = List.filled_by(@groups.size, index => Int(index))
  loop {
    next =
      copy (growing.min_by(index => @groups[index].range.least * 1000 / floors[index]) else return)
    range = copy @groups[next].range
    if range.least < range.most {
      @groups[next].range.least += 1
      if @groups[next].members.all(position => has_room(self, position)) { continue }
      @groups[next].range = range
    }

    growing.retain(index => index != next)
  }
}
