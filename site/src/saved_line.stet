// The own line that a new tab opens with. It's kept apart from the saved wagon, so that saving a
// wagon can't replace it.
import storage
import ./lines
import ./rules/own_line { OwnLine }

live last_edited = storage.slot("own_line", lines.unedited)

pub live value = @last_edited.value
pub live is_unreadable = @last_edited.is_unreadable

pub fn is_saved(own: OwnLine) -> Bool {
  @last_edited.read_again()  // A tab that's frozen or cached doesn't hear of another's save.
  not @is_unreadable and @value == own
}

pub fn save(own: OwnLine) { @last_edited.set(own) }
