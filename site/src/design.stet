// The wagon and the line that the person has chosen, with Undo.
//
// A gesture, such as dragging a slider, shows a draft that's made afresh from the settled wagon at
// each move. So a container that comes off halfway is back if the slider goes back, and the whole
// gesture is one step to undo.
import storage
import extra/undo
import ./fleet { Model }
import ./lines { Line }
import ./proposal { Proposal }
import ./rules/offer { Offer }
import ./rules/wagon { Wagon }

// A tab only reads this as it opens, so two tabs can compare two wagons.
live last_used = storage.slot("proposal", Proposal { line: :valley, wagon: Model.long.wagon() })

pub var line = @last_used.value.line
pub var settled = @last_used.value.wagon
var draft: Wagon? = none
var history = undo.History<Wagon>.new()

pub live wagon = @draft else @settled
pub live current = Proposal { line: @line, wagon: @wagon }
pub live route = @line.route()
pub live quote = Offer(@wagon, @route)
pub live can_undo = @history.can_undo()
pub live can_redo = @history.can_redo()

pub fn choose_line(chosen: Line) {
  @line = chosen
  settle()
}

pub fn preview(next: Wagon) { @draft = next }

pub fn drop_preview() { @draft = none }

pub fn change(next: Wagon) {
  if next != @settled { @history.record(replace(edit @settled, next)) }
  settle()
}

pub fn go_back() {
  @history.undo(edit @settled)
  settle()
}

pub fn go_forward() {
  @history.redo(edit @settled)
  settle()
}

fn settle() {
  @draft = none
  @last_used.set(@current)
}
