// What this tab shows: a wagon, a line, and the offer that follows from them. A change that can be
// undone comes here through edits.stet, or through typing.stet.
//
// A gesture, such as dragging a slider, shows a draft that's made afresh from the settled wagon at
// each move. So a container that comes off halfway is back if the slider goes back, and the whole
// gesture is one step to undo.
import ./format
import ./lines { Line }
import ./proposal { Proposal }
import ./rules/edited_line { EditedLine }
import ./rules/offer { Offer }
import ./rules/wagon { Wagon }
import ./saving/saved_wagon
import ./saving/this_tab

pub var line = this_tab.proposal.line
pub var settled = this_tab.proposal.wagon
var draft: Wagon? = none
pub var edited = EditedLine(this_tab.own, :this_tab)

pub live wagon = @draft else @settled
pub live own = @edited.own()
pub live current = Proposal { line: @line, wagon: @wagon }
pub live route = @line.route(@own)
pub live section_names = List.filled_by(@route.sections.size, it => format.section_name(@route, it))
pub live offer = Offer(@wagon, @route)

live keeper = this_tab.keep(@current, @own)

pub fn choose_line(chosen: Line) {
  @line = chosen
  drop_preview()
  saved_wagon.choose_line(chosen)
}

pub fn preview(next: Wagon) { @draft = next }

pub fn drop_preview() { @draft = none }

// A step that doesn't change the wagon doesn't save it, since another tab may have saved a newer
// one.
pub fn settle(next: Wagon) {
  is_changed = next != @settled
  @settled = next
  drop_preview()
  if is_changed { saved_wagon.save(@current) }
}

// Someone else's offer is only shown in this tab, so reading it doesn't replace the saved wagon.
pub fn show_shared(shared: Proposal) { (@line, @settled) = (shared.line, shared.wagon) }

// An edit chooses the own line, so that the change can be seen.
pub fn show_edit(next: EditedLine) {
  if next.differs_from(@edited) { choose_line(:own) }
  set_own(next)
}

pub fn set_own(next: EditedLine) { @edited = next }
