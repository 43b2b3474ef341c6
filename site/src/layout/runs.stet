// Chooses which figures go on each sheet, with every figure at its least scale.
import ../rules/brief { Brief }
import ../rules/figure { Figure }
import ../rules/problem { Fixed, Problem, refuse_if_any }
import ./compose
import ./packing { Packing }
import ./scales { Scales }
import ./split { split }

// Among splits with the fewest sheets, it matters most to keep sheets as they were, then to keep
// them upright, and last to fill them evenly.
const keeping_bonus = 1_000_000_000
const turning_penalty = 1_000_000

// The figures from `start` up to `end`, which isn't included.
pub data Run { start: Int, end: Int }

pub fn Run.has(self, position: Int) -> Bool { @start <= position < @end }

// Each of the `locked` runs comes out as it is, and so do as many of the `favoured` as can.
pub fn choose_runs(brief: Brief, scales: Scales, locked: [Run], favoured: [Run]) -> List<Run> {
  capacity = Capacity(brief, scales)
  free = free_bundles(brief, locked)
  refuse_if_any(free.flat_map(bundle => misfits(bundle, brief, scales)))

  bundles = (free + locked).sorted_by(bundle => bundle.start)
  reach = bundles.map(first => {
    barrier = locked.first_where(run => run.start > first.start)?.start else brief.figures.size
    furthest = if locked.has(first) {
      first.end
    } else {
      min(capacity.furthest(first.start), barrier)
    }

    Int(bundles.partition_point(last => last.end <= furthest))
  })

  cuts = split(reach, (from, to) => {
    run = span(bundles, from, to)
    capacity.penalty(run) - (if favoured.has(run) { keeping_bonus } else { 0 })
  })

  List.filled_by(cuts.size - 1, index => span(bundles, cuts[index], cuts[index + 1]))
}

fn span(bundles: [Run], from: Int, to: Int) -> Run {
  Run { start: bundles[from].start, end: bundles[to - 1].end }
}

// The runs that can't be divided. Sheets are in figure order, so two figures that share one bring
// along all that are between them.
pub fn bundles_of(brief: Brief) -> List<Run> {
  var is_tied_to_next = List.filled(brief.figures.size, false)
  for link in brief.links.filter(it => it.bond is :sheet) {
    positions = brief.positions(link)
    last = positions.last() else continue
    for position in positions[0]..last { is_tied_to_next[position] = true }
  }

  var bundles = List<Run>()
  for position, is_tied in is_tied_to_next {
    if not is_tied {
      bundles.push(Run { start: bundles.last()?.end else 0, end: position + 1 })
    }
  }

  bundles
}

pub fn free_bundles(brief: Brief, locked: [Run]) -> List<Run> {
  bundles_of(brief).filter(bundle => not locked.any(run => run.has(bundle.start)))
}

pub fn fits(run: Run, brief: Brief, scales: Scales) -> Bool {
  compose.fits(brief.figures[run.start..run.end], scales.least(run.start, run.end), brief.office)
}

// Blames single figures where it can, since that says more than that their bundle is crowded.
pub fn misfits(bundle: Run, brief: Brief, scales: Scales) -> List<Problem> {
  var problems = List<Problem>()
  figures = brief.figures
  var fixed = Set<Fixed>()
  for position in bundle.start..bundle.end {
    cause = cause_of_scale(position, brief, scales)
    if Fixed.of(cause) is some(found) { _ = fixed.add(found) }
    if fits(Run { start: position, end: position + 1 }, brief, scales) { continue }
    scale = scales.group_of(position).range.least
    room = brief.office.format.field().extent()
    problems.push(:too_large(figures[position], scale, cause, room))
  }

  if problems.is_empty() and not fits(bundle, brief, scales) {
    problems.push(
      :crowded(figures[bundle.start].number, figures[bundle.end - 1].number, fixed.keys())
    )
  }

  problems
}

// Several linked figures may be fixed alike, and each then answers for itself.
fn cause_of_scale(position: Int, brief: Brief, scales: Scales) -> read Figure {
  is_fixed = brief.figures[position].fixed_scale is not none
  brief.figures[if is_fixed { position } else { scales.group_of(position).cause }]
}

// What a sheet can hold. `shares` is how much of one each figure covers, in thousandths.
type Capacity { upright: Packing, sideways: Packing, stays_upright: List<Bool>, shares: List<Int> }

fn Capacity.new(brief: Brief, scales: Scales) -> Capacity {
  (figures, office) = (brief.figures, brief.office)
  least = scales.least(0, figures.size)
  field = office.format.field().extent()
  Capacity {
    upright: compose.pack(figures, least, office, false),
    sideways: compose.pack(figures, least, office, true),
    stays_upright: figures.map(figure => figure.stays_upright),
    shares: compose.blocks(figures, least, office.format)
      .map(block => min(block.area(), field.area()) * 1000 / field.area()),
  }
}

// The furthest that a sheet can end, if it starts with this figure.
fn Capacity.furthest(self, start: Int) -> Int {
  turned = @sideways.longest_run(start)
  allowed = @stays_upright[start..start + turned].find(true) else turned
  start + max(@upright.longest_run(start), allowed)
}

// Squaring the share makes two half-full sheets better than a full one and a nearly empty one.
fn Capacity.penalty(self, run: Run) -> Int {
  must_turn = run.end - run.start > @upright.longest_run(run.start)
  @shares[run.start..run.end].sum().pow(2) + (if must_turn { turning_penalty } else { 0 })
}
