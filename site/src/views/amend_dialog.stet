// Offers an amendment for a change that has no form, such as a removal or a link.
import widgets/dialog
import ../desk { Waiting }
import ../job { Job }
import ./forecast { Forecast, Prospect }

pub view AmendDialog(change: Waiting) {
  // The whole brief is saved, so an outdated one would take back another tab's change.
  live prospect = if desk.brief == change.from {
    Prospect.known(desk.job.outcome_of(change.to))
  } else {
    Prospect.unknown("The job has changed meanwhile. Cancel, and start from how it is now.")
  }

  fn finish(job: Job) {
    desk.announce_and_adopt(job)
    desk.stop_waiting()
  }

  <dialog.AlertDialog
    class="wide-dialog amend"
    aria-label="Locked sheets are in the way"
    on.close={desk.stop_waiting()}
  >
    // The focus starts here, so that a second Enter doesn't accept what hasn't been read.
    <h2 tabindex="-1" autofocus>"Locked sheets are in the way"</h2>
    <Forecast prospect={@prospect} on.amend={finish(value)}/>
    <footer>
      <button class="ghost" on.click={desk.stop_waiting()}>"Cancel"</button>
      // Sheets can be unlocked from here, until none is in the way.
      if @prospect is :known(:ready(job)) {
        <button class="primary" on.click={finish(job)}>"Make the change"</button>
      }
    </footer>
  </dialog.AlertDialog>
}
