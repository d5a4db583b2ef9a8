// Typing in a field changes the own line at each key, but is one step to undo.
import ./design
import ./history { Snapshot }
import ./rules/edited_line { EditedLine }
import ./saving/saved_line

// What there was when the typing began. It's none while nothing is being typed.
var before: Snapshot? = none

pub live has_changed_line = @before is some(before) and before.edited.differs_from(design.edited)

// `next` is none while what's typed is refused. The line is then as it was before the typing began,
// so that 22.55 doesn't leave the 22.5 that was typed on the way.
pub fn try_out(next: EditedLine?) {
  start = @before else history.now
  shown = next else start.edited
  @before = start
  saved_line.after_key(design.edited, shown)
  design.show_edit(shown)
}

// Whatever has been typed and accepted is kept.
pub fn end() {
  start = @before else return
  if @has_changed_line { history.record(start) }
  saved_line.after_typing(start.edited, design.edited)
  @before = none
}
