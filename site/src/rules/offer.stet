// What can be offered: a finding for each section of a route, and one quote for all of it.
import ./clearance { Clearance }
import ./route { Route, Section }
import ./wagon { Wagon }
import ./weight { End }

// A quoted payload is a whole number of these.
pub const quote_step = 100

pub table Fault | label: Str {
  middle        | "Middle doesn't fit"
  ends          | "Ends don't fit"
  roof          | "Too tall"
  axle          | "Axle overloaded"
  lopsided      | "Load lopsided"
}

pub data Finding {
  section: Section,
  clearance: Clearance,
  axle_limit: Int,
  allowed_payload: Int,
  faults: List<Fault>,
}

pub fn Finding.is_cleared(self) -> Bool {
  claim result == (@faults.size == 0)

  @faults.is_empty()
}

// What each fault means, for a wagon in a section.
pub spec fn has_fault(wagon: Wagon, section: Section, fault: Fault) -> Bool {
  room = clearance.measure(wagon, section)
  match fault {
    :middle => room.middle < 0
    :ends => room.ends < 0
    :roof => room.roof is some(roof) and roof < 0
    :axle => any end: End {
      weight.axle_load(wagon, end) > section.axle_limit
        or weight.axle_load(wagon, end) > wagon.frame.wheels().axle_rating
    }
    :lopsided => not weight.is_balanced(wagon)
  }
}

pub fn examine(wagon: Wagon, section: Section) -> Finding {
  claim never panics
  spec room = clearance.measure(wagon, section)
  spec fits = room.middle >= 0 and room.ends >= 0 and (room.roof else 0) >= 0
  spec limit = min(section.axle_limit, wagon.frame.wheels().axle_rating)
  spec axles_hold = every end: End { weight.axle_load(wagon, end) <= limit }
  claim result.is_cleared() == (fits and axles_hold and weight.is_balanced(wagon))
  claim result.section == section and result.clearance == room and result.axle_limit == limit
  claim result.allowed_payload == weight.allowed_payload(wagon, section)

  // It lists just the faults that the wagon has, once each, in the order of their table.
  claim every fault: Fault { result.faults.has(fault) == has_fault(wagon, section, fault) }
  claim every later in 1..result.faults.size {
    Int(result.faults[later - 1]) < Int(result.faults[later])
  }

  found = clearance.measure(wagon, section)
  axle_limit = weight.axle_limit(wagon, section)
  var faults = List<Fault>()
  if found.middle < 0 { faults.push(:middle) }
  if found.ends < 0 { faults.push(:ends) }
  if found.roof is some(roof) and roof < 0 { faults.push(:roof) }
  if weight.heaviest_axle(wagon) > axle_limit { faults.push(:axle) }
  if not weight.is_balanced(wagon) { faults.push(:lopsided) }
  allowed_payload = weight.allowed_payload(wagon, section)
  Finding { section, clearance: found, axle_limit, allowed_payload, faults }
}

pub type Offer { pub readonly findings: List<Finding>, pub readonly quote: Int }
  where findings.size > 0
  // The quote is the lowest payload that any section allows, excluded or not, and it's rounded
  // down.
  claim every finding in @findings { @quote <= finding.allowed_payload }
  claim any finding in @findings { finding.allowed_payload < @quote + quote_step }
  claim @quote % quote_step == 0

pub fn Offer.new(wagon: Wagon, route: Route) -> Offer {
  claim never panics
  claim result.findings.size == route.sections.size
  claim every index, section in route.sections { result.findings[index] == examine(wagon, section) }

  // The line is cleared exactly when the wagon has no fault anywhere on it.
  claim result.is_cleared() == every section in route.sections {
    every fault: Fault { not has_fault(wagon, section, fault) }
  }

  // The harm that must never happen: someone loads what was quoted, and overloads an axle.
  claim result.quote >= 0
  claim every section in route.sections { weight.can_carry(wagon, section, result.quote) }

  findings = route.sections.map(section => examine(wagon, section))
  weakest = findings.min_by(it => it.allowed_payload) else panic("a route has a section")
  prove weakest.allowed_payload >= 0
  Offer { quote: weakest.allowed_payload.round_down(quote_step), findings }
}

// The quote and the verdicts never contradict each other. A load within the quote is too heavy or
// lopsided nowhere, and a load that's a whole step over it is so somewhere.
pub proof fn quote_matches_verdicts(wagon: Wagon, route: Route) {
  spec quote = Offer(wagon, route).quote
  spec is_too_heavy = any section in route.sections {
    has_fault(wagon, section, :axle) or has_fault(wagon, section, :lopsided)
  }

  claim if wagon.payload() <= quote { not is_too_heavy }
  claim if wagon.payload() >= quote + quote_step { is_too_heavy }

  prove every section in route.sections {
    (has_fault(wagon, section, :axle) or has_fault(wagon, section, :lopsided))
      == (wagon.payload() > weight.allowed_payload(wagon, section))
  } by {
    weight.allowance_decides(wagon, section)
  }
}

// Every section that has a fault, and no other, in the order of the route.
pub fn Offer.excluded(self) -> List<Finding> {
  claim result == @findings.filter(it => it.faults.size > 0)

  @findings.filter(it => not it.is_cleared())
}

pub fn Offer.cleared_count(self) -> Int {
  claim result == @findings.count(it => it.faults.size == 0)
  claim result + @excluded().size == @findings.size

  @findings.count(it => it.is_cleared())
}

pub fn Offer.is_cleared(self) -> Bool {
  claim result == every finding in @findings { finding.faults.size == 0 }
  claim result == @excluded().is_empty() and result == (@cleared_count() == @findings.size)

  @findings.all(it => it.is_cleared())
}

// The quote before it's rounded down.
pub fn Offer.lowest_allowance(self) -> Int {
  claim @quote <= result < @quote + quote_step
  claim every finding in @findings { result <= finding.allowed_payload }
  claim any finding in @findings { result == finding.allowed_payload }

  @findings.map(it => it.allowed_payload).min() else panic("an offer has a finding")
}

// The section that leaves the least room. Of several, it's the first along the route.
pub fn Offer.tightest(self) -> Finding {
  claim every finding in @findings { result.clearance.least() <= finding.clearance.least() }
  claim @findings.first_where(it => it.clearance.least() == result.clearance.least()) == result

  @findings.min_by(it => it.clearance.least()) else panic("an offer has a finding")
}

// What keeps the quote from being higher.
pub type Limit = track(Section) | wheels | balance

// It's what one kilogram over the lowest allowance would break: the first section whose own track
// limit it would pass, or else the wheels' rating, or else the balance.
pub fn quote_limit(wagon: Wagon, route: Route) -> Limit {
  spec over = Offer(wagon, route).lowest_allowance() + 1
  spec broken = route.sections.first_where(it => weight.would_pass(wagon, over, it.axle_limit))
  spec breaks_wheels = weight.would_pass(wagon, over, wagon.frame.wheels().axle_rating)
  claim never panics
  claim match result {
    :track(section) => broken == section
    :wheels => broken is none and breaks_wheels
    :balance => broken is none and not breaks_wheels and weight.would_be_lopsided(wagon, over)
  }

  lowest = Offer(wagon, route).lowest_allowance()
  for section in route.sections {
    if weight.payload_within(wagon, section.axle_limit) <= lowest { return :track(section) }
  }

  prove every section in route.sections {
    weight.can_carry(wagon, section, lowest + 1)
      or weight.would_pass(wagon, lowest + 1, wagon.frame.wheels().axle_rating)
      or weight.would_be_lopsided(wagon, lowest + 1)
  } by {
    weight.limits_decide(wagon, section, lowest + 1)
  }

  by_wheels = weight.payload_within(wagon, wagon.frame.wheels().axle_rating)
  if by_wheels <= lowest { :wheels } else { :balance }
}
