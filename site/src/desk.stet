// The job that's open. Views read it here, and change it only through these functions.
import storage
import extra/undo { History }
import widgets/toasts
import ./job { Job }
import ./rules/brief { Brief }
import ./rules/wording
import ./sample { sample_job }

var history = History<Job>.new(max_steps: 100)

// This area outlasts a crash. An Undo after another tab's change would erase that tab's work.
live saved = storage.slot("job", sample_job(), area: :unsent, on.outside_change: @history.clear())

// Earlier versions of the page kept the job here. It's only read, until the first save above.
live inherited = storage.slot("job", sample_job())
live is_inherited = @saved.found is none and not @saved.is_unreadable

pub live job = if @is_inherited { @inherited.value } else { @saved.value }
pub live set = @job.set
pub live brief = @set.brief
pub live office = @brief.office
pub live changes = @job.changes()
pub live is_unreadable = if @is_inherited { @inherited.is_unreadable } else { @saved.is_unreadable }
pub live can_undo = @history.can_undo()
pub live can_redo = @history.can_redo()

// Makes this the open job, as one step that can be undone.
pub fn adopt(next: Job) {
  if next == @job { return }
  @history.record(@job)
  @saved.set(next)
}

// A change from one brief to another, which locks have refused and an amendment could make.
pub data Waiting { from: Brief, to: Brief }

pub var waiting: Waiting? = none

pub fn stop_waiting() { @waiting = none }

// Changes the brief, redoes the unlocked sheets and says what came of it. Returns false if that's
// refused, or is left `waiting`.
pub fn revise(change: fn(edit Brief)) -> ignorable Bool {
  var revised = copy @brief
  change(edit revised)
  outcome = @job.outcome_of(revised)
  match outcome {
    :ready(next) => announce_and_adopt(next)
    :offered(_) => @waiting = Waiting { from: @brief, to: revised }
    :refused(problems) => toasts.show(problems[0].explain(), kind: :error, duration: 10s)
  }

  outcome is :ready(_)
}

pub fn announce_and_adopt(next: Job) {
  toasts.show(wording.forecast(@set, next.set))
  adopt(next)
}

pub fn set_locked(index: Size, is_locked: Bool) {
  var next = copy @job
  next.set_locked(index, is_locked)
  adopt(next)
}

pub fn track_from_here() {
  var next = copy @job
  next.track_from_here()
  adopt(next)
}

pub fn rename(title: Str) {
  var next = copy @job
  next.title = title.trim()
  adopt(next)
}

pub fn undo() {
  var next = copy @job
  if @history.undo(edit next) { @saved.set(next) }
}

pub fn redo() {
  var next = copy @job
  if @history.redo(edit next) { @saved.set(next) }
}
