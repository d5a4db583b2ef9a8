// The units that this tab writes the offer sheet in. They're kept apart from the design, so that
// switching is no step to undo, and can't change a wagon, a line or a verdict.
import ./units { Units }

pub var chosen = Units.metric

pub fn choose(next: Units) { @chosen = next }
