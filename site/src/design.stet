// The wagon and the line that the person has chosen, with Undo.
//
// A gesture, such as dragging a slider, shows a draft that's made afresh from the settled wagon at
// each move. So a container that comes off halfway is back if the slider goes back, and the whole
// gesture is one step to undo.
import extra/undo
import ./format
import ./lines { Line }
import ./proposal { Proposal }
import ./rules/edited_line { EditedLine }
import ./rules/offer { Offer }
import ./rules/own_line { Entry, OwnLine }
import ./rules/wagon { Wagon }
import ./saving/saved_line
import ./saving/saved_wagon
import ./saving/this_tab

pub var line = this_tab.proposal.line
pub var settled = this_tab.proposal.wagon
pub var edited = EditedLine(this_tab.own)
var draft: Wagon? = none

// What Undo puts back. `links_opened` counts the links that replaced the own line, which tells such
// a step from an edit.
data Work { wagon: Wagon, edited: EditedLine, links_opened: Int }

var history = undo.History<Work>.new()
var links_opened = 0
live work = Work { wagon: @settled, edited: @edited, links_opened: @links_opened }

// Typing in a field changes the line at each key, but is one step to undo. It's saved at each key
// only while it's the saved line that's being typed in, since giving up then puts that line back.
// Any other saved line stays until the typing is kept.
data Typing { before: Work, is_in_saved_line: Bool = true }

var typing: Typing? = none
live has_typed = @typing is some(typing) and typing.before.edited.own() != @own

// It counts the times that the whole line was replaced, which clears what was typed in its fields.
pub var replacements = 0

pub live wagon = @draft else @settled
pub live own = @edited.own()
pub live current = Proposal { line: @line, wagon: @wagon }
pub live route = @line.route(own: @own)
pub live section_names = List.filled_by(@route.sections.size, it => format.section_name(@route, it))
pub live quote = Offer(@wagon, @route)
pub live can_undo = @has_typed or @history.can_undo()
pub live can_redo = not @has_typed and @history.can_redo()

live kept = this_tab.keep(@current, @own)

pub fn choose_line(chosen: Line) {
  @line = chosen
  drop_preview()
  saved_wagon.choose_line(chosen)
}

// Someone else's offer is only shown in this tab, so reading it doesn't replace the saved wagon or
// line.
pub fn open(shared: Proposal, shared_own: OwnLine) {
  if shared.wagon != @settled or shared_own != @own { record() }
  if shared_own != @own {
    @links_opened += 1
    @replacements += 1
    @edited = EditedLine(shared_own)
  }

  (@line, @settled) = (shared.line, shared.wagon)
}

pub fn preview(next: Wagon) { @draft = next }

pub fn drop_preview() { @draft = none }

pub fn change(next: Wagon) {
  if next != @settled { record() }
  settle(next)
}

// A paste, or a copy of a fixed line.
pub fn replace_entries(entries: List<Entry>) {
  change_own(EditedLine(OwnLine { ..@own, entries }))
  @replacements += 1
  choose_line(:own)
}

pub fn change_own(next: EditedLine) {
  if next.own() != @own { record() }
  settle_own(next)
}

// `next` is none while what's typed is refused. The line is then as it was before the typing began,
// so that 22.55 doesn't leave the 22.5 that was typed on the way.
pub fn type_own(next: EditedLine?) {
  so_far = @typing else Typing { before: @work }
  is_in_saved_line = so_far.is_in_saved_line and saved_line.is_saved(@own)
  shown = next else so_far.before.edited
  @typing = Typing { ..so_far, is_in_saved_line }
  if is_in_saved_line { settle_own(shown) } else { show_own(shown) }
}

// Whatever has been typed and accepted is kept.
pub fn end_typing() {
  if @typing is some(typing) and @has_typed {
    @history.record(typing.before)
    saved_line.save(@own, @links_opened)
  }

  @typing = none
}

fn record() {
  end_typing()
  @history.record(@work)
}

pub fn go_back() {
  end_typing()
  var earlier = copy @work
  @history.undo(edit earlier)
  if earlier.links_opened != @links_opened { saved_line.withdraw(@links_opened) }
  restore(earlier)
}

pub fn go_forward() {
  end_typing()
  var later = copy @work
  @history.redo(edit later)
  restore(later)
}

// Undoing or redoing a link is no more an edit than opening it was, so it doesn't save its line.
fn restore(step: Work) {
  settle(step.wagon)
  if step.edited.own() == @own { return }
  @replacements += 1
  if step.links_opened == @links_opened { settle_own(step.edited) } else { @edited = step.edited }

  @links_opened = step.links_opened
}

// A step that doesn't change the wagon doesn't save it, since another tab may have saved a newer
// one.
fn settle(next: Wagon) {
  is_changed = next != @settled
  @settled = next
  drop_preview()
  if is_changed { saved_wagon.save(@current) }
}

// The same goes for the own line.
fn settle_own(next: EditedLine) {
  if next.own() != @own { saved_line.save(next.own(), @links_opened) }
  show_own(next)
}

// The own line is chosen when it changes, so that the change can be seen.
fn show_own(next: EditedLine) {
  if next.own() != @own { choose_line(:own) }
  @edited = next
}
