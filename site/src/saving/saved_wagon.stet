// The wagon that a new tab opens with, and the line that's chosen there. They're the last that were
// changed or chosen, in any tab.
import storage
import ../fleet { Model }
import ../lines { Line }
import ../proposal { Proposal }

live last_used = storage.slot("proposal", Proposal { line: :valley, wagon: Model.long.wagon() })

pub live value = @last_used.value
pub live is_unreadable = @last_used.is_unreadable

pub fn save(changed: Proposal) { @last_used.set(changed) }

// The wagon stays as it's saved, since another tab may have saved a newer one than this tab has.
pub fn choose_line(chosen: Line) { @last_used.change(it => it.line = chosen) }
