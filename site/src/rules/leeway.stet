// How much the weights on board may change.
import ./container { Container }
import ./offer { Offer, quote_step }
import ./route { Route }
import ./wagon { Wagon }
import ./weight

// Whether a container stays within its rating as the whole load grows in proportion.
pub spec fn keeps_rating(container: Container, load: Int, extra: Int) -> Bool {
  container.weight * (load + extra) <= container.kind.full * load
}

// Whether this much can be added in proportion, within the quote and every container's rating.
pub spec fn can_add(wagon: Wagon, route: Route, extra: Int) -> Bool {
  wagon.payload() + extra <= Offer(wagon, route).payload
    and every it in wagon.containers { keeps_rating(it, wagon.payload(), extra) }
}

// The most that can be added, rounded down as the quote is.
pub fn spare(wagon: Wagon, route: Route) -> Int {
  require 0 < wagon.payload() <= Offer(wagon, route).payload
  claim never panics
  claim result >= 0 and result % quote_step == 0
  claim every extra in 0..=result { can_add(wagon, route, extra) }
  claim not can_add(wagon, route, result + quote_step)

  // The harm that must never happen: someone adds what's to spare, and overloads an axle.
  claim every section in route.sections {
    every extra in 0..=result { weight.can_carry(wagon, section, wagon.payload() + extra) }
  }

  (Offer(wagon, route).payload - wagon.payload()).round_down(quote_step)
}
