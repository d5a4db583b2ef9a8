// How much the weights on board may change.
import ./container { Container }
import ./loading { reweigh }
import ./offer { Offer, has_fault, quote_step }
import ./route { Route }
import ./wagon { Wagon }
import ./weight { End, bogie_moment }

// Whether a container stays within its rating as the whole load grows in proportion.
pub spec fn keeps_rating(container: Container, load: Int, extra: Int) -> Bool {
  container.weight * (load + extra) <= container.kind.full * load
}

// Whether this much can be added in proportion, within the quote and every container's rating.
pub spec fn can_add(wagon: Wagon, route: Route, extra: Int) -> Bool {
  wagon.payload() + extra <= Offer(wagon, route).quote
    and every it in wagon.containers { keeps_rating(it, wagon.payload(), extra) }
}

// `stopped_by` is the index of a container whose rating allows less than the quote does.
pub data Spare { weight: Int, stopped_by: Int? }

// The most that can be added, rounded down as the quote is.
pub fn spare(wagon: Wagon, route: Route) -> Spare {
  require 0 < wagon.payload() <= Offer(wagon, route).quote

  spec too_much = result.weight + quote_step
  claim never panics
  claim result.weight >= 0 and result.weight % quote_step == 0
  claim every extra in 0..=result.weight { can_add(wagon, route, extra) }
  claim not can_add(wagon, route, too_much)

  // A container is named just when the quote has room for another step, and its rating hasn't.
  claim (result.stopped_by is none) == (wagon.payload() + too_much > Offer(wagon, route).quote)
  claim if result.stopped_by is some(index) {
    0 <= index < wagon.containers.size
      and not keeps_rating(wagon.containers[index], wagon.payload(), too_much)
  }

  // The harm that must never happen: someone adds what's to spare, and overloads an axle.
  claim every section in route.sections {
    every extra in 0..=result.weight { weight.can_carry(wagon, section, wagon.payload() + extra) }
  }

  load = wagon.payload()
  by_quote = (Offer(wagon, route).quote - load).round_down(quote_step)
  var least = Spare { weight: by_quote, stopped_by: none }
  for index, container in wagon.containers {
    by_rating = spare_within_rating(container, load)
    if by_rating < least.weight { least = Spare { weight: by_rating, stopped_by: index } }
  }

  least
}

fn spare_within_rating(container: Container, load: Int) -> Int {
  require 0 < load <= 500_000
  claim result >= 0 and result % quote_step == 0
  claim every extra in 0..=result { keeps_rating(container, load, extra) }
  claim not keeps_rating(container, load, result + quote_step)

  (load * (container.kind.full - container.weight) / container.weight).round_down(quote_step)
}

// Whether no axle is overloaded anywhere on the route, and the load isn't lopsided.
fn is_borne(wagon: Wagon, route: Route) -> Bool {
  claim result == every section in route.sections {
    not has_fault(wagon, section, :axle) and not has_fault(wagon, section, :lopsided)
  }

  heaviest = weight.heaviest_axle(wagon)
  weight.is_balanced(wagon) and route.sections.all(it => heaviest <= weight.axle_limit(wagon, it))
}

pub data WeightRange { least: Int, most: Int }

// What one container may weigh while the others stay as they are, or none if no weight will do. The
// least can be more than its empty weight, since it may be all that balances another.
pub fn weight_range(wagon: Wagon, route: Route, index: Int) -> WeightRange? {
  require 0 <= index < wagon.containers.size

  spec rated = wagon.containers[index].kind
  claim never panics
  claim if result is some(it) {
    rated.empty <= it.least <= it.most <= rated.full
      and it.least % quote_step == 0
      and it.most % quote_step == 0
  }

  // Any weight in the range is borne, and any other step from empty to its rating isn't.
  claim if result is some(it) {
    every tried in it.least..=it.most { is_borne(reweigh(wagon, index, tried), route) }
  }

  claim every tried in rated.empty..=rated.full {
    if tried % quote_step == 0 and is_borne(reweigh(wagon, index, tried), route) {
      result is some(it) and it.least <= tried <= it.most
    }
  }

  kind = wagon.containers[index].kind
  var found: WeightRange? = none
  for tried in kind.empty..=kind.full by quote_step {
    invariant if found is some(it) {
      kind.empty <= it.least <= it.most < tried
        and it.most <= kind.full
        and it.least % quote_step == 0
        and it.most % quote_step == 0
        and is_borne(reweigh(wagon, index, it.least), route)
        and is_borne(reweigh(wagon, index, it.most), route)
    }

    invariant every earlier in kind.empty..tried {
      if earlier % quote_step == 0 and is_borne(reweigh(wagon, index, earlier), route) {
        found is some(it) and it.least <= earlier <= it.most
      }
    }

    if is_borne(reweigh(wagon, index, tried), route) {
      found = WeightRange { least: found?.least else tried, most: tried }
    }
  }

  range = try found
  prove every tried in range.least..=range.most {
    is_borne(reweigh(wagon, index, tried), route)
  } by {
    is_borne_between(wagon, route, index, range.least, tried, range.most)
  }

  range
}

// A limit that's kept at two weights of a container is kept between them, so a range has no gaps.
proof fn is_borne_between(wagon: Wagon, route: Route, index: Int, low: Int, tried: Int, high: Int) {
  require 0 <= index < wagon.containers.size

  spec changed = wagon.containers[index]

  require changed.kind.empty <= low <= tried <= high <= changed.kind.full

  spec light = reweigh(wagon, index, low)
  spec middling = reweigh(wagon, index, tried)
  spec heavy = reweigh(wagon, index, high)
  claim if is_borne(light, route) and is_borne(heavy, route) { is_borne(middling, route) }

  spec rear_arm = wagon.frame.spacing - 2 * changed.center()
  spec front_arm = wagon.frame.spacing + 2 * changed.center()
  moves_in_line(wagon, index, low, tried)
  moves_in_line(wagon, index, tried, high)
  keeps_direction(tried - low, high - tried, rear_arm, front_arm)
  keeps_direction(tried - low, high - tried, front_arm, rear_arm)
  prove every end: End {
    weight.axle_load(middling, end)
      <= max(weight.axle_load(light, end), weight.axle_load(heavy, end))
  } by {
    rounding_keeps_order(middling, light, end)
    rounding_keeps_order(middling, heavy, end)
  }
}

// Each bogie's load follows a container's weight in a straight line.
proof fn moves_in_line(wagon: Wagon, index: Int, from: Int, to: Int) {
  require 0 <= index < wagon.containers.size

  spec changed = wagon.containers[index]

  require changed.kind.empty <= from <= to <= changed.kind.full

  spec before = reweigh(wagon, index, from)
  spec after = reweigh(wagon, index, to)
  claim bogie_moment(after, :rear) - bogie_moment(before, :rear)
    == (to - from) * (wagon.frame.spacing - 2 * changed.center())
  claim bogie_moment(after, :front) - bogie_moment(before, :front)
    == (to - from) * (wagon.frame.spacing + 2 * changed.center())
}

// Neither a bogie's load, nor its lead over three times the other's, can rise and then fall.
proof fn keeps_direction(first: Int, second: Int, arm: Int, other_arm: Int) {
  require first >= 0 and second >= 0
  claim first * arm <= 0 or second * arm >= 0
  claim first * arm <= 3 * (first * other_arm) or second * arm >= 3 * (second * other_arm)
}

proof fn rounding_keeps_order(a: Wagon, b: Wagon, end: End) {
  require a.frame == b.frame
  claim if bogie_moment(a, end) <= bogie_moment(b, end) {
    weight.axle_load(a, end) <= weight.axle_load(b, end)
  }
}
