// The own line that a new tab opens with. It's kept apart from the saved wagon, so that saving a
// wagon can't replace it. Only the four `after_` functions here do, so opening a link doesn't.
import storage
import ../lines
import ../rules/edited_line { EditedLine, Origin }
import ../rules/own_line { OwnLine }

live last_edited = storage.slot("own_line", lines.unedited)

pub live value = @last_edited.value
pub live is_unreadable = @last_edited.is_unreadable

// An edit is saved when it's made, undone or redone. One that changes nothing isn't, since another
// tab may have saved a newer line.
pub fn after_edit(before: EditedLine, edited: EditedLine) {
  if edited.differs_from(before) { save(edited) }
}

// Whether the typing that's under way has at some key been in a line that wasn't the saved one.
var is_typing_in_another = false

// Typing is saved at each key only while it's the saved line that's being typed in, since giving up
// then puts that line back.
pub fn after_key(before: EditedLine, typed: EditedLine) {
  @is_typing_in_another = @is_typing_in_another or not is_saved(before.own())
  if not @is_typing_in_another { after_edit(before, typed) }
}

// Any other saved line stays until the typing ends, and all of it then counts as one edit.
pub fn after_typing(before: EditedLine, typed: EditedLine) {
  after_edit(before, typed)
  @is_typing_in_another = false
}

// If edits saved the link's line, it gives way to the one that it displaced.
pub fn after_undoing_link(link: Origin) {
  if displaced_by(link) is some(own) { @last_edited.set(own) }
  _ = @takeovers.swap_remove(link)
}

// What this tab last saved of a line, and the line that was saved before that one took over.
data Takeover { saved: OwnLine, displaced: OwnLine }

var takeovers = Map<Origin, Takeover>()

fn save(edited: EditedLine) {
  @last_edited.read_again()
  own = edited.own()
  displaced = displaced_by(edited.origin) else @value
  @takeovers[edited.origin] = Takeover { saved: own, displaced }
  @last_edited.set(own)
}

// It's none if no line of this origin was saved, or if another has been saved since.
fn displaced_by(origin: Origin) -> OwnLine? {
  takeover = copy (try @takeovers.get(origin))
  if is_saved(takeover.saved) { takeover.displaced } else { none }
}

fn is_saved(own: OwnLine) -> Bool {
  @last_edited.read_again()  // A tab that's frozen or cached doesn't hear of another's save.
  not @is_unreadable and @value == own
}
