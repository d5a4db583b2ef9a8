// The units that this tab writes the offer sheet in. They're kept apart from the design, so that
// switching is no step to undo, and can't change a wagon, a line or a verdict.
import storage
import ./units { Units }

// This outlasts a reload, and no other tab sees it.
live in_this_tab = storage.slot("sheet_units", Units.metric, area: :session)

pub live chosen = @in_this_tab.value

pub fn choose(next: Units) { @in_this_tab.set(next) }
