// The wagon and the line that the person has chosen, with Undo.
//
// A gesture, such as dragging a slider, shows a draft that's made afresh from the settled wagon at
// each move. So a container that comes off halfway is back if the slider goes back, and the whole
// gesture is one step to undo.
import extra/undo
import ./fleet { Model }
import ./lines { Line }
import ./rules/offer { Offer }
import ./rules/wagon { Wagon }

pub var line = Line.valley
pub var settled = Model.long.wagon()
var draft: Wagon? = none
var history = undo.History<Wagon>.new()

pub live wagon = @draft else @settled
pub live route = @line.route()
pub live quote = Offer(@wagon, @route)
pub live can_undo = @history.can_undo()
pub live can_redo = @history.can_redo()

pub fn choose_line(chosen: Line) { @line = chosen }

pub fn preview(next: Wagon) { @draft = next }

pub fn drop_preview() { @draft = none }

pub fn change(next: Wagon) {
  if next != @settled { @history.record(replace(edit @settled, next)) }
  @draft = none
}

pub fn go_back() {
  @draft = none
  @history.undo(edit @settled)
}

pub fn go_forward() {
  @draft = none
  @history.redo(edit @settled)
}
