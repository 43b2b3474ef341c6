// The one dialog that's open, if any.
import ./figure_dialog { FigureDialog }
import ./limits_dialog { LimitsDialog }
import ./sheet_dialog { SheetDialog }

pub type Opened = new_figure | figure(id: Int) | limits | sheet(index: Size)

var opened: Opened? = none

pub fn open(dialog: Opened) { @opened = dialog }
pub fn close() { @opened = none }

pub view Dialogs() {
  match @opened {
    none => {}
    some(:new_figure) => <FigureDialog id={none}/>
    some(:figure(id)) => <FigureDialog id={id}/>
    some(:limits) => <LimitsDialog/>
    some(:sheet(index)) => <SheetDialog first={index}/>
  }
}
