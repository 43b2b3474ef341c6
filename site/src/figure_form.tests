import ./rules/examples { drawn }

fn job_of(numbers: [Str]) -> Job {
  var job = Job()
  job.redo(Brief { figures: numbers.map(number => drawn(number, 20.0, 20.0)) }) catch _ {
    panic("they fit")
  }

  job
}

test "a typed number means the figure that has it now, though the form renumbers that" {
  job = job_of(["1", "2", "3"])
  form = FigureForm {
    number: "2",
    renumbers: true,
    width: 20.0,
    height: 20.0,
    lettering: 4.0,
    same_scale: LinkField { typed: "2" },
  }

  brief = form.brief(job)
  expect links.partners(brief, :scale, job.unused_id()).map(it => (it.id, it.number.whole))
    == [(2, 3)]
}

test "a typed number adds to the figures that were picked, just once" {
  brief = job_of(["1", "2", "7A"]).set.brief
  expect LinkField { picked: [2], typed: " Fig. 7a " }.ids(1, brief) == [2, 1007]
  expect LinkField { picked: [2], typed: "2" }.ids(1, brief) == [2]
  expect LinkField { picked: [2], typed: "7" }.ids(1, brief) is none
}

test "a form gives the first of its mistakes, and a blank height doesn't stretch its artwork" {
  job = job_of(["1"])
  var form = FigureForm {
    number: "x",
    artwork: Artwork { digest: "", across: 3, down: 2 },
    width: 120.0,
    height: 90.0,
    fixed_scale: "5",
    same_sheet: LinkField { typed: "9" },
  }

  expect form.brief(job) fails Mistake.bad_number
  form.number = "2"
  expect form.brief(job) fails Mistake.unclear_links([:sheet])
  form.same_sheet.typed = "1"
  expect form.brief(job) fails Mistake.bad_scale
  form.fixed_scale = ""
  expect form.brief(job) fails Mistake.stretched(80.0)
  (form.height, form.lettering) = (none, 4.0)
  expect form.brief(job) fails Mistake.unmeasured
}
