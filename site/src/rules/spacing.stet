// Wide bogies tuck the ends in and push the middle out, and narrow ones do the opposite. This tries
// every spacing, to show that trade and to find the best.
import ./frame
import ./offer { Offer }
import ./route { Route }
import ./wagon { Wagon }

pub const step = 100

// `middle` and `ends` are the least that's left anywhere on the route.
pub data Trial { spacing: Int, cleared: Int, middle: Int, ends: Int, payload: Int }

pub fn respace(wagon: Wagon, spacing: Int) -> Wagon {
  Wagon.of(wagon.frame.with_spacing(spacing), wagon.containers)
    else panic("mounts don't depend on the bogies")
}

fn try_spacing(wagon: Wagon, route: Route, spacing: Int) -> Trial {
  tried = Offer(respace(wagon, spacing), route)
  Trial {
    spacing,
    cleared: tried.cleared_count(),
    middle: tried.findings.map(it => it.clearance.middle).min() else panic("there's a finding"),
    ends: tried.findings.map(it => it.clearance.ends).min() else panic("there's a finding"),
    payload: tried.payload,
  }
}

// From the narrowest spacing to the widest.
pub fn survey(wagon: Wagon, route: Route) -> List<Trial> {
  var trials = List<Trial>()
  length = wagon.frame.length
  for spacing in frame.min_spacing(length)..=frame.max_spacing(length) by step {
    trials.push(try_spacing(wagon, route, spacing))
  }

  trials
}

// Clearing sections matters most, then room at the tightest spot, and then payload. Of equals, the
// widest is chosen, since it rides most steadily.
pub fn best(trials: [Trial]) -> Trial {
  require not trials.is_empty()
  claim trials.has(result) and every trial in trials { trial.cleared <= result.cleared }

  trials.max_by(it => (it.cleared, min(it.middle, it.ends), it.payload, it.spacing))
    else panic("there's a trial")
}

// The narrowest and the widest spacing of each unbroken run that clears this many sections.
pub fn windows(trials: [Trial], sections: Int) -> List<(Int, Int)> {
  var found = List<(Int, Int)>()
  for trial in trials {
    if trial.cleared < sections { continue }
    if edit found.last() is some(window) and window.1 + step == trial.spacing {
      window.1 = trial.spacing
    } else {
      found.push((trial.spacing, trial.spacing))
    }
  }

  found
}
