// The files that a job is saved to and opened from.
import browser
import json { Json }
import widgets/toasts
import ./artwork/pictures
import ./desk
import ./job { Job }
import ./schedule

data JobFile { version: Int, job: Job, artwork: List<List<u8>> } where version == 1
JobFile is Json { is_saved = true }

pub table OpenError | message: Str {
  not_a_job         | "That isn't a job saved from this page, or it has been damaged."
  no_room           | "This browser wouldn't store that job's artwork."
}

fn download(text: Text, ending: Str) {
  name: Text = if desk.job.title.is_empty() { "Drawing sheets" } else { desk.job.title }
  Files.download(File([text], "{name}.{ending}"))
}

pub action save_job() {
  skip if running

  var file = JobFile { version: 1, job: desk.job, artwork: [] }
  for digest in Set.of(pictures.digests) {
    if await pictures.load(digest) is some(png) {
      file.artwork.push(png)
    } else {
      toasts.show(
        "A figure's artwork is missing from this browser, so it isn't in the file.",
        kind: :warning,
      )
    }
  }

  download(json.encode(file), "json")
}

// Stores the file's artwork, and returns its job.
pub fn read_job(file: File) -> Job {
  text = await Files.read_text(file) else fail OpenError.not_a_job
  saved = json.try_decode<JobFile>(text) else fail OpenError.not_a_job
  for png in saved.artwork {
    checked = await pictures.try_check(png)
    if await pictures.keep(png, checked) is none { fail OpenError.no_room }
  }

  saved.job
}

pub fn save_placements() { download(schedule.placements_csv(desk.set), "csv") }
