// What can be offered: a finding for each section of a route, and one payload for all of it.
import ./clearance { Clearance }
import ./route { Route, Section }
import ./wagon { Wagon }
import ./weight { End }

// A quoted payload is a whole number of these.
pub const quote_step = 100

pub table Fault | label: Str {
  middle        | "Middle doesn't fit"
  ends          | "Ends don't fit"
  roof          | "Too tall"
  axle          | "Axle overloaded"
  lopsided      | "Load lopsided"
}

pub data Finding {
  section: Section,
  clearance: Clearance,
  axle_limit: Int,
  allowed_payload: Int,
  faults: List<Fault>,
}

pub fn Finding.is_cleared(self) -> Bool { @faults.is_empty() }

pub fn examine(wagon: Wagon, section: Section) -> Finding {
  spec room = clearance.measure(wagon, section)
  spec fits = room.middle >= 0 and room.ends >= 0 and (room.roof else 0) >= 0
  spec limit = min(section.axle_limit, wagon.frame.wheels().axle_rating)
  spec axles_hold = every end: End { weight.axle_load(wagon, end) <= limit }
  claim result.is_cleared() == (fits and axles_hold and weight.is_balanced(wagon))
  claim result.section == section and result.clearance == room
  claim result.allowed_payload == weight.allowed_payload(wagon, section)

  found = clearance.measure(wagon, section)
  axle_limit = weight.axle_limit(wagon, section)
  var faults = List<Fault>()
  if found.middle < 0 { faults.push(:middle) }
  if found.ends < 0 { faults.push(:ends) }
  if found.roof is some(roof) and roof < 0 { faults.push(:roof) }
  if weight.heaviest_axle(wagon) > axle_limit { faults.push(:axle) }
  if not weight.is_balanced(wagon) { faults.push(:lopsided) }
  allowed_payload = weight.allowed_payload(wagon, section)
  Finding { section, clearance: found, axle_limit, allowed_payload, faults }
}

pub type Offer { pub readonly findings: List<Finding>, pub readonly payload: Int }
  where findings.size > 0
  // The payload is the lowest that any section allows, excluded or not, and it's rounded down.
  claim every finding in @findings { @payload <= finding.allowed_payload }
  claim any finding in @findings { finding.allowed_payload < @payload + quote_step }
  claim @payload % quote_step == 0

pub fn Offer.new(wagon: Wagon, route: Route) -> Offer {
  claim result.findings.size == route.sections.size
  claim every index, section in route.sections { result.findings[index] == examine(wagon, section) }

  // The harm that must never happen: someone loads what was quoted, and overloads an axle.
  claim result.payload >= 0
  claim every section in route.sections { weight.can_carry(wagon, section, result.payload) }

  findings = route.sections.map(section => examine(wagon, section))
  weakest = findings.min_by(it => it.allowed_payload) else panic("a route has a section")
  Offer { payload: weakest.allowed_payload.round_down(quote_step), findings }
}

pub fn Offer.excluded(self) -> List<Finding> { @findings.filter(it => not it.is_cleared()) }

pub fn Offer.cleared_count(self) -> Int { @findings.count(it => it.is_cleared()) }

pub fn Offer.is_cleared(self) -> Bool { @findings.all(it => it.is_cleared()) }

// The section that sets the payload. Of several, it's the first along the route.
pub fn Offer.weakest(self) -> Finding {
  @findings.min_by(it => it.allowed_payload) else panic("an offer has a finding")
}

pub fn Offer.tightest(self) -> Finding {
  @findings.min_by(it => it.clearance.least()) else panic("an offer has a finding")
}
