// The one dialog that's open, if any.
import ../desk
import ../job { Job }
import ./amend_dialog { AmendDialog }
import ./figure_dialog { FigureDialog }
import ./forecast { Prospect }
import ./job_menu { OpenDialog }
import ./limits_dialog { LimitsDialog }
import ./paste_dialog { PasteDialog }
import ./sheet_dialog { SheetDialog }

pub type Opened = new_figure | figure(id: Int) | paste | file | limits | sheet(index: Size)

var opened: Opened? = none

pub fn open(dialog: Opened) { @opened = dialog }
pub fn close() { @opened = none }

// Makes the change that the dialog has been previewing, if it can be made, and closes it. An offer
// is only accepted by its own button, so that Enter in a field never unlocks a sheet.
pub fn accept(take prospect: Prospect) {
  :known(:ready(job)) = prospect else return
  finish(job)
}

pub fn finish(job: Job) {
  desk.adopt(job)
  close()
}

pub view Dialogs() {
  match @opened {
    none => if desk.waiting is some(change) { <AmendDialog change={change}/> }
    some(:new_figure) => <FigureDialog id={none}/>
    some(:figure(id)) => <FigureDialog id={id}/>
    some(:paste) => <PasteDialog/>
    some(:file) => <OpenDialog/>
    some(:limits) => <LimitsDialog/>
    some(:sheet(index)) => <SheetDialog first={index}/>
  }
}
