// How much the weights on board may change.
import ./container { Container }
import ./offer { Offer, quote_step }
import ./route { Route }
import ./wagon { Wagon }
import ./weight

// Whether a container stays within its rating as the whole load grows in proportion.
pub spec fn keeps_rating(container: Container, load: Int, extra: Int) -> Bool {
  container.weight * (load + extra) <= container.kind.full * load
}

// Whether this much can be added in proportion, within the quote and every container's rating.
pub spec fn can_add(wagon: Wagon, route: Route, extra: Int) -> Bool {
  wagon.payload() + extra <= Offer(wagon, route).payload
    and every it in wagon.containers { keeps_rating(it, wagon.payload(), extra) }
}

// `stopped_by` is the index of a container whose rating allows less than the quote does.
pub data Spare { weight: Int, stopped_by: Int? }

// The most that can be added, rounded down as the quote is.
pub fn spare(wagon: Wagon, route: Route) -> Spare {
  require 0 < wagon.payload() <= Offer(wagon, route).payload

  spec too_much = result.weight + quote_step
  claim never panics
  claim result.weight >= 0 and result.weight % quote_step == 0
  claim every extra in 0..=result.weight { can_add(wagon, route, extra) }
  claim not can_add(wagon, route, too_much)

  // A container is named just when the quote has room for another step, and its rating hasn't.
  claim (result.stopped_by is none) == (wagon.payload() + too_much > Offer(wagon, route).payload)
  claim if result.stopped_by is some(index) {
    0 <= index < wagon.containers.size
      and not keeps_rating(wagon.containers[index], wagon.payload(), too_much)
  }

  // The harm that must never happen: someone adds what's to spare, and overloads an axle.
  claim every section in route.sections {
    every extra in 0..=result.weight { weight.can_carry(wagon, section, wagon.payload() + extra) }
  }

  load = wagon.payload()
  by_quote = (Offer(wagon, route).payload - load).round_down(quote_step)
  var least = Spare { weight: by_quote, stopped_by: none }
  for index, container in wagon.containers {
    by_rating = spare_within_rating(container, load)
    if by_rating < least.weight { least = Spare { weight: by_rating, stopped_by: index } }
  }

  least
}

fn spare_within_rating(container: Container, load: Int) -> Int {
  require 0 < load <= 500_000
  claim result >= 0 and result % quote_step == 0
  claim every extra in 0..=result { keeps_rating(container, load, extra) }
  claim not keeps_rating(container, load, result + quote_step)

  (load * (container.kind.full - container.weight) / container.weight).round_down(quote_step)
}
