// The steps that can be undone and redone. edits.stet puts them back.
import extra/undo
import ./design
import ./rules/edited_line { EditedLine }
import ./rules/wagon { Wagon }

// What Undo puts back.
pub data Snapshot { wagon: Wagon, edited: EditedLine }

var steps = undo.History<Snapshot>.new()

pub live now = Snapshot { wagon: design.settled, edited: design.edited }
pub live can_undo = @steps.can_undo()
pub live can_redo = @steps.can_redo()

pub fn record(before: Snapshot) { @steps.record(before) }

// Both of these give what's there now if there's no step to take.
pub fn step_back() -> Snapshot {
  var earlier = copy @now
  @steps.undo(edit earlier)
  earlier
}

pub fn step_forward() -> Snapshot {
  var later = copy @now
  @steps.redo(edit later)
  later
}
