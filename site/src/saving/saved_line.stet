// The own line that a new tab opens with. It's kept apart from the saved wagon, so that saving a
// wagon can't replace it.
import storage
import ../lines
import ../rules/own_line { OwnLine }

live last_edited = storage.slot("own_line", lines.unedited)

pub live value = @last_edited.value
pub live is_unreadable = @last_edited.is_unreadable

pub fn is_saved(own: OwnLine) -> Bool {
  @last_edited.read_again()  // A tab that's frozen or cached doesn't hear of another's save.
  not @is_unreadable and @value == own
}

// What this tab last saved of a link's line, and the line that was saved before that one took over.
data Takeover { saved: OwnLine, displaced: OwnLine }

var takeovers = Map<Int, Takeover>()

// `link` is the number of the link that this line came in, or 0 if it's the tab's first line.
pub fn save(own: OwnLine, link: Int) {
  @last_edited.read_again()
  displaced = displaced_by(link) else @value
  @takeovers[link] = Takeover { saved: own, displaced }
  @last_edited.set(own)
}

// When a link is undone, its line gives way to the one that it displaced.
pub fn withdraw(link: Int) {
  if displaced_by(link) is some(own) { @last_edited.set(own) }
  _ = @takeovers.swap_remove(link)
}

// It's none if the link's line was never saved, or if another has been saved since.
fn displaced_by(link: Int) -> OwnLine? {
  takeover = copy (try @takeovers.get(link))
  if is_saved(takeover.saved) { takeover.displaced } else { none }
}
