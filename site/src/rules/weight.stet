// What the axles carry. The deck is a lever on its two pivots, and a bogie shares its part equally
// among its axles.
import ./container { Container }
import ./route { AxleLimit, Section }
import ./wagon { Wagon }

pub table End | label: Str | sign: Int {
  rear        | "Rear"     | -1
  front       | "Front"    | 1
}

// A container bears on a bogie in proportion to its distance from the other one.
pub spec fn share(container: Container, spacing: Int, end: End) -> Int {
  if end == :front {
    container.weight * (spacing + 2 * container.center())
  } else {
    container.weight * (spacing - 2 * container.center())
  }
}

// What one bogie carries, times twice the spacing: half the wagon, and its share of each container.
pub spec fn bogie_moment(wagon: Wagon, end: End) -> Int {
  spacing = wagon.frame.spacing
  wagon.frame.tare() * spacing + wagon.containers.sum(it => share(it, spacing, end))
}

// The load on each axle at one end, rounded up. It's below zero if that end would lift.
pub fn axle_load(wagon: Wagon, end: End) -> Int {
  claim never panics
  spec per_kilogram = 2 * wagon.frame.spacing * wagon.frame.bogie.axles
  claim (result - 1) * per_kilogram < bogie_moment(wagon, end) <= result * per_kilogram

  frame = wagon.frame
  total = frame.tare() + wagon.payload()
  proof shares_add_up(wagon.containers, frame.spacing, end)
  (total * frame.spacing + 2 * end.sign * wagon.moment()).ceil_div(
    2 * frame.spacing * frame.bogie.axles
  )
}

pub fn heaviest_axle(wagon: Wagon) -> Int {
  claim every end: End { axle_load(wagon, end) <= result }
  claim result == axle_load(wagon, :rear) or result == axle_load(wagon, :front)

  max(axle_load(wagon, :rear), axle_load(wagon, :front))
}

// An axle may carry no more than its wheels can, and no more than the track can.
pub fn axle_limit(wagon: Wagon, section: Section) -> Int {
  claim result <= section.axle_limit and result <= wagon.frame.wheels().axle_rating
  claim result == section.axle_limit or result == wagon.frame.wheels().axle_rating

  min(wagon.frame.wheels().axle_rating, section.axle_limit)
}

// A light bogie can climb off the rails, so neither may carry more than three times the other.
pub fn is_balanced(wagon: Wagon) -> Bool {
  spec rear = bogie_moment(wagon, :rear)
  spec front = bogie_moment(wagon, :front)
  claim result == (rear <= 3 * front and front <= 3 * rear)

  proof shares_add_up(wagon.containers, wagon.frame.spacing, :rear)
  4 * wagon.moment().abs() <= (wagon.frame.tare() + wagon.payload()) * wagon.frame.spacing
}

// A load's center of gravity lies `offset / whole` of the bogie spacing ahead of the middle. An
// empty wagon is quoted for a load that's centered.
pub data Spread { offset: Int, whole: Int } where whole > 0

pub fn spread(wagon: Wagon) -> Spread {
  claim result.offset * wagon.payload() * wagon.frame.spacing == result.whole * wagon.moment()
  claim if wagon.containers.is_empty() { result.offset == 0 }

  if wagon.payload() <= 0 { return Spread { offset: 0, whole: 1 } }
  Spread { offset: wagon.moment(), whole: wagon.payload() * wagon.frame.spacing }
}

// What one bogie would carry with this payload, times twice the spread's `whole`.
spec fn scaled_load(tare: Int, spread: Spread, payload: Int, end: End) -> Int {
  tare * spread.whole + payload * (spread.whole + 2 * end.sign * spread.offset)
}

// Whether a payload with this spread overloads neither bogie, and leaves neither too light.
pub spec fn is_safe(tare: Int, bogie_limit: Int, spread: Spread, payload: Int) -> Bool {
  rear = scaled_load(tare, spread, payload, :rear)
  front = scaled_load(tare, spread, payload, :front)
  max(rear, front) <= 2 * spread.whole * bogie_limit and rear <= 3 * front and front <= 3 * rear
}

// The payload that brings the heavier bogie up to its limit, rounded down.
fn payload_by_axles(tare: Int, bogie_limit: Int, spread: Spread) -> Int {
  (2 * bogie_limit - tare) * spread.whole / (spread.whole + 2 * spread.offset.abs())
}

fn greatest_payload(tare: Int, bogie_limit: Int, spread: Spread) -> Int {
  require 0 <= tare <= 2 * bogie_limit
  claim result >= 0
  claim every payload in 0..=result { is_safe(tare, bogie_limit, spread, payload) }
  claim every payload: Int {
    if payload > result { not is_safe(tare, bogie_limit, spread, payload) }
  }

  offset = spread.offset.abs()
  by_axles = payload_by_axles(tare, bogie_limit, spread)

  // A load that's near enough to the middle stays balanced however heavy it gets.
  if 4 * offset <= spread.whole { return by_axles }
  min(by_axles, tare * spread.whole / (4 * offset - spread.whole))
}

// Whether the wagon could take this payload through the section, spread as its own load is.
pub spec fn can_carry(wagon: Wagon, section: Section, payload: Int) -> Bool {
  bogie_limit = wagon.frame.bogie.axles * axle_limit(wagon, section)
  is_safe(wagon.frame.tare(), bogie_limit, spread(wagon), payload)
}

// The most that the wagon can take through the section, to the kilogram.
pub fn allowed_payload(wagon: Wagon, section: Section) -> Int {
  claim never panics
  claim result >= 0
  claim every payload in 0..=result { can_carry(wagon, section, payload) }
  claim every payload: Int {
    if payload > result { not can_carry(wagon, section, payload) }
  }

  bogie_limit = wagon.frame.bogie.axles * axle_limit(wagon, section)
  greatest_payload(wagon.frame.tare(), bogie_limit, spread(wagon))
}

// Whether this payload, spread as the wagon's own load is, would put more than the limit on an
// axle.
pub spec fn would_pass(wagon: Wagon, payload: Int, limit: Int) -> Bool {
  any end: End {
    scaled_load(wagon.frame.tare(), spread(wagon), payload, end)
      > 2 * spread(wagon).whole * wagon.frame.bogie.axles * limit
  }
}

// Whether it would put more than three times as much on one bogie as on the other.
pub spec fn would_be_lopsided(wagon: Wagon, payload: Int) -> Bool {
  rear = scaled_load(wagon.frame.tare(), spread(wagon), payload, :rear)
  front = scaled_load(wagon.frame.tare(), spread(wagon), payload, :front)
  rear > 3 * front or front > 3 * rear
}

// There are just three things that a payload can break.
pub proof fn limits_decide(wagon: Wagon, section: Section, payload: Int) {
  claim can_carry(wagon, section, payload)
    == not (would_pass(wagon, payload, section.axle_limit)
      or would_pass(wagon, payload, wagon.frame.wheels().axle_rating)
      or would_be_lopsided(wagon, payload))
}

// The most that this one axle limit allows, whatever the others and the balance do.
pub fn payload_within(wagon: Wagon, limit: AxleLimit) -> Int {
  claim never panics
  claim every payload: Int {
    if payload >= 0 { would_pass(wagon, payload, limit) == (payload > result) }
  }

  payload_by_axles(wagon.frame.tare(), wagon.frame.bogie.axles * limit, spread(wagon))
}

// Axle loads and allowed payloads are worked out separately, and never contradict each other.
pub proof fn weights_agree(wagon: Wagon, section: Section) {
  require wagon.payload() > 0

  spec holds = heaviest_axle(wagon) <= axle_limit(wagon, section) and is_balanced(wagon)
  claim holds == can_carry(wagon, section, wagon.payload())

  spec frame = wagon.frame
  spec limit = axle_limit(wagon, section)
  spec lever = (frame.tare() + wagon.payload()) * frame.spacing
  spec divisor = 2 * frame.spacing * frame.bogie.axles
  rounds_up_to_limit(lever - 2 * wagon.moment(), divisor, limit)
  rounds_up_to_limit(lever + 2 * wagon.moment(), divisor, limit)
  is_safe_as_loaded(
    frame.tare(),
    frame.bogie.axles * limit,
    frame.spacing,
    wagon.payload(),
    spread(wagon),
  )
}

// So the axles hold and the load is balanced exactly when what's on board is within the allowance.
pub proof fn allowance_decides(wagon: Wagon, section: Section) {
  spec holds = heaviest_axle(wagon) <= axle_limit(wagon, section) and is_balanced(wagon)
  claim holds == (wagon.payload() <= allowed_payload(wagon, section))

  if wagon.payload() > 0 { weights_agree(wagon, section) }
}

// The same weight on the same frame is allowed no less when it's nearer to the middle.
pub proof fn evening_keeps_allowance(before: Wagon, after: Wagon, section: Section) {
  require after.frame == before.frame and after.payload() == before.payload()
  require after.moment().abs() <= before.moment().abs()
  claim allowed_payload(after, section) >= allowed_payload(before, section)

  spec allowed = allowed_payload(before, section)
  mul_monotonic(spread(after).offset.abs(), spread(before).offset.abs(), allowed)
  prove can_carry(after, section, allowed)
}

proof fn shares_add_up(containers: [Container], spacing: Int, end: End) {
  spec payload = containers.sum(it => it.weight)
  spec moment = containers.sum(it => it.weight * it.center())
  claim containers.sum(it => share(it, spacing, end))
    == payload * spacing + if end == :front { 2 * moment } else { -2 * moment }

  if containers.size > 0 {
    shares_add_up(containers[..containers.size - 1], spacing, end)
  }
}

proof fn rounds_up_to_limit(amount: Int, divisor: Int, limit: Int) {
  require divisor > 0
  claim (amount.ceil_div(divisor) <= limit) == (amount <= limit * divisor)
}

// For the load that the spread came from, the payload cancels out of each comparison.
proof fn is_safe_as_loaded(
  tare: Int,
  bogie_limit: Int,
  spacing: Int,
  payload: Int,
  spread: Spread,
) {
  require payload > 0 and spacing > 0 and spread.whole == payload * spacing

  spec lever = (tare + payload) * spacing
  spec tilt = max(spread.offset, -spread.offset)
  claim is_safe(tare, bogie_limit, spread, payload)
    == (lever + 2 * tilt <= 2 * spacing * bogie_limit and 4 * tilt <= lever)
}
