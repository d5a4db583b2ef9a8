// What's been typed in the own line's fields. Typing changes the line at each key, but is one step
// to undo.
import ./design
import ./history { Snapshot }
import ./rules/edited_line { EditedLine, Place }
import ./saving/saved_line

// What a field shows in place of the line's own figure. Accepted text shows as it was typed until
// the field is left. Refused text outlasts the editor's screen, so that it can be mended later, and
// the sheet can say that the verdict doesn't rest on it.
pub data Typed { text: Text, is_refused: Bool }

var fields = Map<Place, Typed>()

// What there was when the typing began. It's none while nothing is being typed.
var before: Snapshot? = none

pub live has_changed_line = @before is some(before) and before.edited.differs_from(design.edited)

pub fn typed_at(place: Place) -> Typed? { @fields.get(place) }

pub fn is_refused(place: Place) -> Bool { typed_at(place)?.is_refused else false }

pub fn hear(place: Place, text: Str) {
  next = design.edited.with_text(place, text)
  @fields[place] = Typed { text, is_refused: next is none }
  try_out(next)
}

pub fn give_up(place: Place) {
  try_out(none)
  _ = @fields.swap_remove(place)
}

// With none, the line is as it was before the typing began. So a refused 22.55 doesn't leave the
// 22.5 that was typed on the way.
fn try_out(next: EditedLine?) {
  start = @before else history.now
  shown = next else start.edited
  @before = start
  saved_line.after_key(design.edited, shown)
  design.show_edit(shown)
}

// Whatever has been typed and accepted is kept, and any more typing is another step.
pub fn end_step() {
  start = @before else return
  if @has_changed_line { history.record(start) }
  saved_line.after_typing(start.edited, design.edited)
  @before = none
}

// Enter counts as leaving the field.
pub fn leave_field() {
  end_step()
  @fields.retain((_, typed) => typed.is_refused)
}

// This is for when the whole line is replaced.
pub fn clear_fields() { @fields.clear() }
