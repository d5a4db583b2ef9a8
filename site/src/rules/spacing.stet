// Wide bogies tuck the ends in and push the middle out, and narrow ones do the opposite. This tries
// every spacing, to show that trade and to find the best.
import ./frame { Frame }
import ./offer { Offer }
import ./route { Route }
import ./wagon { Wagon }

pub const step = 100

// `middle` and `ends` are the least that's left anywhere on the route.
pub data Trial { spacing: Int, cleared: Int, middle: Int, ends: Int, quote: Int }

pub fn respace(wagon: Wagon, spacing: Int) -> Wagon {
  spec length = wagon.frame.length
  spec nearest = spacing.clamp(frame.min_spacing(length), frame.max_spacing(length))
  claim never panics
  claim result.frame == Frame { ..wagon.frame, spacing: nearest }
  claim result.containers == wagon.containers

  Wagon.of(wagon.frame.with_spacing(spacing), wagon.containers)
    else panic("mounts don't depend on the bogies")
}

// Whether the trial reports what the offer for that spacing says.
pub spec fn is_true_trial(trial: Trial, wagon: Wagon, route: Route) -> Bool {
  tried = Offer(respace(wagon, trial.spacing), route)
  trial.cleared == tried.cleared_count()
    and trial.quote == tried.quote
    and (every it in tried.findings {
      trial.middle <= it.clearance.middle and trial.ends <= it.clearance.ends
    })
    and (any it in tried.findings { trial.middle == it.clearance.middle })
    and (any it in tried.findings { trial.ends == it.clearance.ends })
}

fn try_spacing(wagon: Wagon, route: Route, spacing: Int) -> Trial {
  claim result.spacing == spacing and is_true_trial(result, wagon, route)

  tried = Offer(respace(wagon, spacing), route)
  Trial {
    spacing,
    cleared: tried.cleared_count(),
    middle: tried.findings.map(it => it.clearance.middle).min() else panic("there's a finding"),
    ends: tried.findings.map(it => it.clearance.ends).min() else panic("there's a finding"),
    quote: tried.quote,
  }
}

// From the narrowest spacing to the widest.
pub fn survey(wagon: Wagon, route: Route) -> List<Trial> {
  spec narrowest = frame.min_spacing(wagon.frame.length)
  claim never panics
  claim result.size == (frame.max_spacing(wagon.frame.length) - narrowest) / step + 1
  claim is_survey(result)
  claim every index, trial in result {
    trial.spacing == narrowest + index * step and is_true_trial(trial, wagon, route)
  }

  var trials = List<Trial>()
  length = wagon.frame.length
  for spacing in frame.min_spacing(length)..=frame.max_spacing(length) by step {
    trials.push(try_spacing(wagon, route, spacing))
  }

  trials
}

// Clearing sections matters most. Once all of them are cleared there's room enough, so payload
// comes next, and then room at the tightest spot. Until then, room comes before payload. Of equals,
// the widest is chosen, since it rides most steadily.
pub spec fn is_better(a: Trial, b: Trial, sections: Int) -> Bool {
  if a.cleared != b.cleared { return a.cleared > b.cleared }
  if a.cleared >= sections and a.quote != b.quote { return a.quote > b.quote }
  (room_a, room_b) = (min(a.middle, a.ends), min(b.middle, b.ends))
  if room_a != room_b { return room_a > room_b }
  if a.quote != b.quote { return a.quote > b.quote }
  a.spacing > b.spacing
}

// The best for a route that has this many sections.
pub fn best(trials: [Trial], sections: Int) -> Trial {
  require not trials.is_empty()
  claim trials.has(result) and every trial in trials { trial.cleared <= result.cleared }
  claim every trial in trials { not is_better(trial, result, sections) }

  trials.max_by(it => {
    whole_line_quote = if it.cleared >= sections { it.quote } else { 0 }
    (it.cleared, whole_line_quote, min(it.middle, it.ends), it.quote, it.spacing)
  }) else panic("there's a trial")
}

// The harm that must never happen: someone with a cleared wagon takes the advice, and loses a
// section or some payload. The survey may have been made with the bogies anywhere.
pub proof fn best_does_no_harm(wagon: Wagon, route: Route, surveyed_at: Int) {
  require wagon.frame.spacing % step == 0 and Offer(wagon, route).is_cleared()

  spec trials = survey(respace(wagon, surveyed_at), route)
  spec chosen = best(trials, route.sections.size).spacing
  spec advised = Offer(respace(wagon, chosen), route)
  claim advised.is_cleared()
  claim advised.quote >= Offer(wagon, route).quote

  spec present = trials[(wagon.frame.spacing - frame.min_spacing(wagon.frame.length)) / step]
  prove respace(respace(wagon, surveyed_at), present.spacing) == wagon
  prove respace(respace(wagon, surveyed_at), chosen) == respace(wagon, chosen)
}

// Whether the trials are a step apart, from the narrowest to the widest, as a survey's are.
pub spec fn is_survey(trials: [Trial]) -> Bool {
  every index, trial in trials { trial.spacing == trials[0].spacing + index * step }
}

// Whether the windows hold just the trials that clear this many sections, and end at such trials.
pub spec fn are_windows(found: [(Int, Int)], trials: [Trial], sections: Int) -> Bool {
  covers = every trial in trials {
    (trial.cleared >= sections) == any window in found { window.0 <= trial.spacing <= window.1 }
  }

  covers and every window in found {
    window.0 <= window.1
      and (any trial in trials { trial.spacing == window.0 })
      and (any trial in trials { trial.spacing == window.1 })
  }
}

// The narrowest and the widest spacing of each unbroken run that clears this many sections.
pub fn windows(trials: [Trial], sections: Int) -> List<(Int, Int)> {
  claim if is_survey(trials) { are_windows(result, trials, sections) }

  var found = List<(Int, Int)>()
  for done, trial in trials {
    // The windows so far are those of the trials so far.
    invariant if is_survey(trials) { are_windows(found, trials[..done], sections) }

    if trial.cleared < sections { continue }
    if edit found.last() is some(window) and window.1 + step == trial.spacing {
      window.1 = trial.spacing
    } else {
      found.push((trial.spacing, trial.spacing))
    }
  }

  found
}
