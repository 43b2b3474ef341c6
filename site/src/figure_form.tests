import ./rules/examples { drawn }

fn job_of(numbers: [Str]) -> Job {
  var job = Job()
  job.redo(Brief { figures: numbers.map(number => drawn(number, 20.0, 20.0)) }) catch _ {
    panic("they fit")
  }

  job
}

test "a typed number means the figure that has it now, though the form renumbers that" {
  job = job_of(["1", "2", "3"])
  form = FigureForm {
    number: "2",
    renumbers: true,
    width: 20.0,
    height: 20.0,
    lettering: 4.0,
    same_scale: LinkField { typed: "2" },
  }

  brief = form.brief(job) else panic("the form is complete")
  expect links.partners(brief, :scale, job.unused_id()).map(it => (it.id, it.number.whole))
    == [(2, 3)]
}

test "a typed number adds to the figures that were picked, just once" {
  brief = job_of(["1", "2", "7A"]).set.brief
  expect LinkField { picked: [2], typed: " Fig. 7a " }.ids(1, brief) == [2, 1007]
  expect LinkField { picked: [2], typed: "2" }.ids(1, brief) == [2]
  expect LinkField { picked: [2], typed: "7" }.ids(1, brief) is none
}
