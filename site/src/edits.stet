// The changes that are each one step to undo, and Undo and Redo themselves. Typing in a field is
// such a step too, and is in typing.stet.
import ./design
import ./history { Snapshot }
import ./proposal { Proposal }
import ./rules/edited_line { EditedLine }
import ./rules/own_line { Entry, OwnLine }
import ./rules/wagon { Wagon }
import ./saving/saved_line
import ./typing

var next_link_id = 0

pub live can_undo = typing.has_changed_line or history.can_undo
pub live can_redo = not typing.has_changed_line and history.can_redo

fn begin_step() {
  typing.end_step()
  history.record(history.now)
}

pub fn change_wagon(next: Wagon) {
  if next != design.settled { begin_step() }
  design.settle(next)
}

pub fn change_own(next: EditedLine) {
  if next.differs_from(design.edited) { begin_step() }
  saved_line.after_edit(design.edited, next)
  design.show_edit(next)
}

// A paste, or a copy of a fixed line.
pub fn replace_entries(entries: List<Entry>) {
  change_own(EditedLine(OwnLine { ..design.own, entries }, design.edited.origin))
  typing.clear_fields()
  design.choose_line(:own)
}

pub fn open_link(shared: Proposal, shared_own: OwnLine) {
  if shared.wagon != design.settled or shared_own != design.own { begin_step() }
  design.show_shared(shared)
  if shared_own == design.own { return }
  design.set_own(EditedLine(shared_own, :link(@next_link_id)))
  @next_link_id += 1
  typing.clear_fields()
}

pub fn undo() {
  typing.end_step()
  earlier = history.step_back()
  if crosses_link(earlier) { saved_line.after_undoing_link(design.edited.origin) }
  restore(earlier)
}

pub fn redo() {
  typing.end_step()
  restore(history.step_forward())
}

// Every edit leaves the own line's origin as it was, so only a link's step has another.
fn crosses_link(other: Snapshot) -> Bool { other.edited.origin != design.edited.origin }

fn restore(snapshot: Snapshot) {
  design.settle(snapshot.wagon)
  if not snapshot.edited.differs_from(design.edited) { return }
  typing.clear_fields()

  // Undoing or redoing a link is no more an edit than opening it was.
  if crosses_link(snapshot) { return design.set_own(snapshot.edited) }
  saved_line.after_edit(design.edited, snapshot.edited)
  design.show_edit(snapshot.edited)
}
