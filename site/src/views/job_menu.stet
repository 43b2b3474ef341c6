// Starting, saving and opening a job.
import icons { Icon }
import uploads
import widgets/dialog
import widgets/menus { Menu, MenuItem }
import ../desk
import ../job { Job }
import ../job_files
import ../sample { sample_job }
import ../unreadable
import ./dialogs

action replace_job(next: Job) {
  skip if running

  is_worth_keeping = not desk.set.sheets.is_empty() and desk.job != sample_job()
  detail =
    "This browser keeps one job at a time. Save this one to a file first if you'll want it again."
  if not is_worth_keeping
      or await dialog.confirm(
        "Replace the open job?",
        detail: detail,
        accept: "Replace",
        is_destructive: true,
      ) {
    desk.adopt(next)
  }
}

pub view JobMenu() {
  <Menu class="ghost">
    view label() { <Icon name={icons.folder}/><span>"Job"</span> }
    <MenuItem on.click={replace_job(Job())}>"Start an empty job"</MenuItem>
    <MenuItem on.click={replace_job(sample_job())}>"Open the sample"</MenuItem>
    <MenuItem on.click={dialogs.open(:file)}>"Open a file…"</MenuItem>
    <MenuItem on.click={job_files.save_job()}>"Save to a file"</MenuItem>
    <hr/>
    <MenuItem on.click={dialogs.open(:paste)}>"Paste a list of figures…"</MenuItem>
    <MenuItem on.click={job_files.save_placements()}>"Download placements (CSV)"</MenuItem>
    for index, text in unreadable.jobs key index {
      <MenuItem on.click={unreadable.download(text)}>
        if unreadable.jobs.size == 1 {
          "Download the unreadable job"
        } else {
          "Download unreadable job {index + 1}"
        }
      </MenuItem>
    }
  </Menu>
}

// Reading keeps the page busy. A pause before lets it say so, and one after lets it hear a Cancel
// that was pressed meanwhile.
const breather = 50ms

pub view OpenDialog() {
  var problem: Text? = none

  action open(file: File) {
    skip if running

    @problem = none
    await sleep(breather)
    job = await job_files.read_job(file) catch error {
      @problem = error.message
      return
    }

    await sleep(breather)
    desk.adopt(job)
    dialogs.close()
  }

  // An action would otherwise outlive its view.
  fn cancel() {
    open.stop()
    dialogs.close()
  }

  <dialog.Dialog aria-label="Open a file" on.close={cancel()}>
    <h2>"Open a file"</h2>
    <uploads.DropZone class="empty" on.files={for file in value { open(file) }}>
      <p role="status">
        if open.running {
          "Reading the file. It will replace the job that's open."
        } else {
          "Drop a saved job here. It will replace the one that's open."
        }
      </p>
      <uploads.FileButton
        accept=".json"
        multiple={false}
        disabled={open.running}
        on.files={for file in value { open(file) }}
      >
        "Choose a file"
      </uploads.FileButton>
    </uploads.DropZone>
    if @problem is some(problem) { <p class="danger" role="alert">{problem}</p> }
    <footer><button class="ghost" on.click={cancel()}>"Cancel"</button></footer>
  </dialog.Dialog>
}
