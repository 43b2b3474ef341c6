// Whole sessions of work. The search panics if it breaks a promise, so these look for a way to make
// it, with limits, links, locks and an earlier set all changing at once.
import codec
import random { Rng }
import sha256 { Sha256 }
import ./figure_form { FigureForm }
import ./layout/arrange { fewest_sheets }
import ./layout/briefs { between, varied_brief, varied_figure, varied_link, varied_office }
import ./layout/plain_amendment
import ./layout/plain_model
import ./pasting
import ./rules/brief { Bond, Link }
import ./rules/editing
import ./rules/examples { drawn }
import ./rules/figure { Artwork, FixedScale, Number }
import ./rules/geometry { Mm }
import ./rules/links
import ./rules/sheet { all_placements }

type Edit =
  | insert
  | insert_and_renumber
  | remeasure
  | reletter
  | swap_artwork
  | renumber
  | retitle
  | toggle_upright
  | remove
  | close_gaps
  | link
  | link_several
  | unlink
  | set_gap
  | widen_gap_a_little
  | set_min_lettering
  | set_largest_scale
  | set_format
  | fix_scale
  | fix_near_present_scale
  | clear_fixed_scale

test "each step of a session is refused only if it has to be, or takes the fewest sheets" (
  seed: u32,
) {
  var dice = random.new(seed), job = started(edit dice)
  for _ in 0..30 {
    if job.set.sheets.is_empty() { return }
    if dice.chance(0.4) {
      job.set_locked(dice.below(job.set.sheets.size), dice.chance(0.5))
    }

    if dice.chance(0.1) { job.track_from_here() }
    expect fewest_sheets(job.set) == plain_model.fewest_sheets(job.set.brief, previous: job.set)

    brief = edited(job, Edit.all[dice.below(Edit.all.size)], edit dice)
    fewest = plain_model.fewest_sheets(brief, previous: job.set)
    match job.outcome_of(brief) {
      :refused(problems) => {
        expect fewest is none and not problems.is_empty()
        expect Job().outcome_of(brief) is :refused(causes) and problems.all(it => causes.has(it))
      }
      :offered(offer) => {
        expect fewest is none and not offer.obstacles.is_empty()
        for problem in offer.obstacles { expect_true_reason(problem, job, brief) }
      }
      :ready(next) => {
        expect next.set.sheets.size == fewest
        expect locked_as_printed(next) == locked_as_printed(job)
        expect_old_sheets_accounted_for(next)
        expect_no_needless_enlargement(next)
        job = next
      }
    }
  }

  expect json.try_decode<Job>(json.encode(job)) == job
}

test "an amendment keeps the sheets that trying every choice does, and marks those it changes" (
  seed: u32,
) {
  set_time_limit(120s)
  var dice = random.new(seed), job = started(edit dice)

  // Each figure as it was when its sheet was last locked or approved.
  var approved = Map<Int, Figure>()
  for _ in 0..20 {
    if job.set.sheets.is_empty() { return }
    for index, sheet in copy job.set.sheets {
      if not dice.chance(if sheet.is_locked { 0.1 } else { 0.6 }) { continue }
      job.set_locked(index, not sheet.is_locked or dice.chance(0.5))
      for figure in sheet.figures() { approved[figure.id] = figure }
    }

    if dice.chance(0.1) { job.track_from_here() }
    brief = edited(job, Edit.all[dice.below(Edit.all.size)], edit dice)
    match job.outcome_of(brief) {
      :refused(_) => {
        expect plain_model.fewest_sheets(brief) is none
        continue
      }
      :ready(next) => job = next
      :offered(offer) => {
        expect_best_amendment(offer, job)
        job = offer.job
      }
    }

    expect_old_sheets_accounted_for(job)
    expect_no_needless_enlargement(job)
    for sheet in job.set.sheets {
      expect sheet.needs_approval()
        == (sheet.is_locked and sheet.figures().any(it => is_revised(it, approved[it.id])))
    }
  }

  expect json.try_decode<Job>(json.encode(job)) == job
}

test "with many scales fixed, one more is kept, offered, or refused by its figure and scale" (
  seed: u32,
) {
  set_time_limit(120s)
  var dice = random.new(seed), job = started(edit dice)
  kinds: List<Edit> = [
    :fix_scale, :fix_near_present_scale, :fix_near_present_scale, :clear_fixed_scale,
  ]
  for _ in 0..20 {
    job.set_locked(dice.below(job.set.sheets.size), dice.chance(0.5))
    if dice.chance(0.3) { job.track_from_here() }
    brief = edited(job, kinds[dice.below(kinds.size)], edit dice)
    figure = brief.figures.first_where(it => not job.set.brief.figures.has(it)) else continue
    is_locked = job.set.sheets.any(it => it.is_locked and it.has(figure.id))
    is_rescaled = figure.fixed_scale is some(fixed) and fixed != scale_of(figure, job)
    match job.outcome_of(brief) {
      :refused(problems) => {
        expect is_rescaled and plain_model.fewest_sheets(brief) is none
        for reason in problems.map(it => it.explain()) {
          expect reason.contains(figure.number.caption())
            and reason.contains("fixed at {figure.fixed_scale else 0}%")
        }

        continue
      }
      :offered(offer) => {
        expect is_rescaled and offer.amendment.in_place.is_empty()
        expect_best_amendment(offer, job)
        job = offer.job
      }
      :ready(next) => {
        expect not (is_locked and is_rescaled)
        expect next.set.sheets.size == plain_model.fewest_sheets(brief, previous: job.set)
        expect locked_as_printed(next) == locked_as_printed(job)
        job = next
      }
    }

    expect_no_needless_enlargement(job)
    for it in brief.figures {
      expect it.fixed_scale is none or it.fixed_scale == scale_of(it, job)
    }
  }

  expect json.try_decode<Job>(json.encode(job)) == job
}

test "to fix a locked figure at its scale, or to clear that, lists no sheet" (seed: u32) {
  var dice = random.new(seed), job = started(edit dice)
  index = dice.below(job.set.sheets.size)
  job.set_locked(index, true)
  for placed in copy job.set.sheets[index].placements {
    for fixed_scale in [FixedScale.of(placed.scale), none] {
      var brief = copy job.set.brief
      editing.put(edit brief, Figure { ..placed.figure, fixed_scale })
      job.redo(brief)
      expect job.changes().is_empty() and not job.set.sheets[index].needs_approval()
      job.track_from_here()
    }
  }
}

// A digest of every job, offer and refusal in these sessions.
fn fingerprint(session_count: Int, kinds: [Edit]) -> Text {
  var digest = Sha256()
  for seed in 0..session_count {
    var dice = random.new(u32(seed)), job = started(edit dice)
    for _ in 0..20 {
      if job.set.sheets.is_empty() { break }
      job.set_locked(dice.below(job.set.sheets.size), dice.chance(0.4))
      if dice.chance(0.2) { job.track_from_here() }
      match job.outcome_of(edited(job, kinds[dice.below(kinds.size)], edit dice)) {
        :refused(problems) => for problem in problems { digest.add(problem.explain()) }
        :ready(next) => job = next
        :offered(offer) => {
          for it in offer.amendment.reopened { digest.add(it.cause.explain()) }
          job = offer.job
        }
      }

      digest.add(json.encode(job))
    }
  }

  codec.hex(digest.digest()[..8])
}

// The dice pick an edit by its place in this list, so the digest below rests on its order.
const edits_before_fixed_scales: List<Edit> = [
  :insert, :insert_and_renumber, :remeasure, :reletter, :swap_artwork, :renumber, :retitle,
  :toggle_upright, :remove, :close_gaps, :link, :link_several, :unlink, :set_gap,
  :widen_gap_a_little, :set_min_lettering, :set_largest_scale, :set_format,
]

// The last version without fixed scales gave this digest. A change to how sessions are generated
// gives another, so take that from the code as it was before any other change.
test "a job with no fixed scale is arranged just as it was before there were any" {
  set_time_limit(120s)
  expect fingerprint(40, edits_before_fixed_scales) == "8ccc1e464e10c5c2"
}

fn is_revised(now: Figure, was: Figure) -> Bool {
  plain_model.printed(now) != plain_model.printed(was)
}

fn expect_best_amendment(offer: Offer, job: Job) {
  (before, after) = (job.set, offer.job.set)
  best = plain_amendment.best(after.brief, before) else panic("it should have been refused")
  expect after.sheets.size == best.sheet_count
  expect after.sheets.filter(it => it.is_locked).map(it => it.placements)
    == best.staying.values().sorted_by(it => it[0].figure.number.rank())

  var reopened = List<Size>(), in_place = List<Size>()
  for index, sheet in before.sheets {
    if best.staying.get(index) is some(placements) {
      if placements.any(now => sheet.figures().all(was => is_revised(now.figure, was))) {
        in_place.push(index)
      }
    } else if sheet.is_locked {
      reopened.push(index)
    }
  }

  expect offer.amendment.in_place == in_place
    and offer.amendment.reopened.map(it => it.index) == reopened
  expect not (in_place + reopened).is_empty()
}

// Ids can be edited by hand, in the figures, the links or the set that changes are measured from.
test "whatever ids a job has, each new figure gets one of its own" (chosen: [u8; 3]) {
  odd_ids = [
    Int.min_value(),
    -1,
    0,
    1,
    2,
    Int.max_value() - 2,
    Int.max_value() - 1,
    Int.max_value(),
  ]
  ids = chosen.map(at => odd_ids[Int(at) % odd_ids.size])
  var job = Job()
  job.redo(Brief { figures: [Figure { ..drawn("1", 20.0, 20.0), id: ids[0] }] })
  job.track_from_here()
  job.redo(Brief {
    figures: [Figure { ..drawn("1", 20.0, 20.0), id: ids[1] }],
    links: [Link { bond: :scale, ids: ids[1..] }],
  })

  job.redo(pasting.brief_with(job, "2, 9, 9, 4\n1, 9, 9, 4\n3, 9, 9, 4\n4, 9, 9, 4"))
  form = FigureForm { number: "5", width: 9.0, height: 9.0, lettering: 4.0 }
  job.redo(form.brief(job))
  figures = job.set.brief.figures
  expect figures.size == 5 and not figures[1..].any(figure => ids.has(figure.id))
}

// The locked sheets, without what never prints.
fn locked_as_printed(job: Job) -> List<Sheet> {
  var sheets = job.set.sheets.filter(sheet => sheet.is_locked)
  for edit sheet in sheets {
    for edit placed in sheet.placements { placed.figure = plain_model.printed(placed.figure) }
  }

  sheets
}

fn expect_true_reason(problem: Problem, job: Job, brief: Brief) {
  :locked(index, conflict) = problem else panic("an offer's obstacles are all locks")
  expect job.set.sheets[index].is_locked
  if conflict is :clash(:shared_scale(_, _, other, needed)) {
    expect brief.figures.any(
      it => it.number == other and plain_model.smallest_scale(brief, it, []) == needed
    )
  }
}

// Each sheet that was sent is either still good, or is named by just one change.
fn expect_old_sheets_accounted_for(job: Job) {
  baseline = job.baseline else return
  changes = job.changes()
  var accounted = List<Size>()
  for index, _ in job.set.sheets {
    if not changes.any(it => it.index() == index) { accounted.push(index) }
  }

  for change in changes {
    if change is :renumbered(_, was) | :recaptioned(_, was) | :redrawn(_, was) | :withdrawn(was) {
      accounted.push(was)
    }
  }

  expect accounted.sorted() == List.filled_by(baseline.sheets.size, index => index)
}

fn expect_no_needless_enlargement(job: Job) {
  brief = job.set.brief
  for placed in job.set.sheets.flat_map(sheet => sheet.placements) {
    if placed.scale > brief.office.largest_scale {
      expect placed.scale
        == plain_model.smallest_scale(brief, placed.figure, locked_as_printed(job))
    }
  }
}

fn scale_of(figure: Figure, job: Job) -> Int {
  all_placements(job.set.sheets).first_where(it => it.figure.id == figure.id)?.scale
    else panic("every figure is on a sheet")
}

fn started(edit dice: Rng) -> Job {
  loop {
    brief = varied_brief(edit dice, 9)
    if plain_model.fewest_sheets(brief) is none { continue }
    var job = Job()
    job.redo(brief)
    return job
  }
}

// The brief that the page would make of this edit.
fn edited(job: Job, kind: Edit, edit dice: Rng) -> Brief {
  var brief = job.set.brief
  chosen = job.set.brief.figures[dice.below(brief.figures.size)]
  late = varied_figure(edit dice, "{chosen.number.whole}C", brief.office)
  link = varied_link(edit dice, brief.figures)
  office = varied_office(edit dice)
  match kind {
    :insert | :insert_and_renumber => {
      var form = FigureForm { ..FigureForm.about(late, Brief {}), id: none }
      if kind is :insert_and_renumber {
        (form.number, form.renumbers) = (chosen.number.text(), true)
      }

      if dice.chance(0.2) { form.same_sheet.picked = [chosen.id] }
      if dice.chance(0.4) { form.same_scale.picked = [link.ids[0]] }
      brief = form.brief(job) catch _ { panic("the form is filled in") }
    }
    :remeasure => editing.put(edit brief, Figure { ..late, id: chosen.id, number: chosen.number })
    :reletter => editing.put(edit brief, Figure {
      ..chosen,
      lettering: max(chosen.lettering + Mm.units(dice.below(3) - 1), 0.1),
    })
    :swap_artwork => {
      artwork = Artwork {
        digest: "{dice.below(2)}",
        across: u32(chosen.width.units),
        down: u32(chosen.height.units),
      }

      editing.put(edit brief, Figure { ..chosen, artwork })
    }
    :renumber => {
      number = Number {
        whole: max(chosen.number.whole + dice.below(5) - 2, 1),
        letter: [0, 1, 10][dice.below(3)],
      }

      editing.put_and_renumber(edit brief, Figure { ..chosen, number })
    }
    :retitle => editing.put(edit brief, Figure { ..chosen, title: "{chosen.title}!", kind: :graph })
    :toggle_upright =>
      editing.put(edit brief, Figure { ..chosen, stays_upright: not chosen.stays_upright })
    :remove => editing.remove(edit brief, chosen.id)
    :close_gaps => editing.close_gaps(edit brief)
    :link => links.join(edit brief, link.bond, link.ids)
    :link_several => links.join(
      edit brief,
      :scale,
      job.set.brief.figures.filter(_ => dice.chance(0.4)).map(it => it.id),
    )
    :unlink => for bond in Bond.all { links.release(edit brief, bond, [chosen.id]) }
    :set_gap => brief.office.gap = office.gap
    :widen_gap_a_little =>
      brief.office.gap = min(brief.office.gap + between(edit dice, 0.1, 3.0), 90.0)
    :set_min_lettering => brief.office.min_lettering = office.min_lettering
    :set_largest_scale => brief.office.largest_scale = office.largest_scale
    :set_format => brief.office.format = office.format
    :fix_scale => editing.put(edit brief, Figure { ..chosen, fixed_scale: 10 + dice.below(391) })
    :fix_near_present_scale => {
      wanted = scale_of(chosen, job) + [0, 0, -1, 1, -10, 10][dice.below(6)]
      editing.put(edit brief, Figure { ..chosen, fixed_scale: FixedScale.of(wanted) })
    }
    :clear_fixed_scale => {
      figure = job.set.brief.figures.first_where(it => it.fixed_scale is not none) else chosen
      editing.put(edit brief, Figure { ..figure, fixed_scale: none })
    }
  }

  brief
}
