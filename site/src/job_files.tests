import ./layout/briefs { summary }

// The first version of the page saved this. A stricter check mustn't lock people out of their jobs.
const early_file: Str = embed "golden/hinge.json"

test "a job that the first version saved still opens" {
  job = json.decode<JobFile>(early_file).job
  expect summary(job.set) == "1@100 2@100 3@100 | turned 4@66 5@66 5A@100"
  expect job.set.sheets.map(sheet => sheet.is_locked) == [true, false]
  expect job.changes() == [:redrawn(1, 1)]
}
