// The promise that the rules add up to: a wagon strikes nothing in a section that's cleared for it.
// It's stated from the sizes of the deck and the containers, and from the shape of the track, so it
// doesn't rely on parts, reaches or clearances meaning what they should. Nothing here ever runs.
import ./clearance
import ./frame { Frame, deck_width }
import ./offer { Offer }
import ./route { Curve, Distance, Route, Section, Side }
import ./swing { Part }
import ./wagon { Wagon }

// A point that moves with the wagon. `along` is ahead of its middle, `across` is from its axis
// toward the outside of the curve, and `level` is above the rails.
pub data Spot { along: Int, across: Int, level: Int }

// Whether the spot is in the deck, under it, or in a container.
pub spec fn is_in_wagon(wagon: Wagon, spot: Spot) -> Bool {
  deck = wagon.frame.height
  is_in_deck = 2 * spot.along.abs() <= wagon.frame.length
    and 2 * spot.across.abs() <= deck_width
    and 0 <= spot.level <= deck
  is_in_deck or any it in wagon.containers {
    2 * (spot.along - it.center()).abs() <= it.kind.length
      and 2 * spot.across.abs() <= it.kind.width
      and deck <= spot.level <= deck + it.kind.height
  }
}

// Whether `axis` is within a millimeter of the distance from a curve's center to the wagon's
// middle.
pub spec fn is_axis(frame: Frame, curve: Curve, axis: Int) -> Bool {
  match curve {
    :straight => true
    :left(radius) | :right(radius) => {
      (wheelbase, spacing) = (frame.bogie.wheelbase, frame.spacing)
      four_squares = 4 * radius * radius - wheelbase * wheelbase - spacing * spacing
      axis > 0 and 4 * (axis - 1) * (axis - 1) < four_squares < 4 * (axis + 1) * (axis + 1)
    }
  }
}

// Whether the spot is more than `distance` to this side of the middle of the track.
pub spec fn is_beyond(curve: Curve, axis: Int, spot: Spot, side: Side, distance: Int) -> Bool {
  match curve {
    :straight => if side == :inside { -spot.across > distance } else { spot.across > distance }
    :left(radius) | :right(radius) => {
      squared = spot.along * spot.along + (axis + spot.across) * (axis + spot.across)
      if side == :inside {
        distance < radius and squared < (radius - distance) * (radius - distance)
      } else {
        distance < -radius or squared > (radius + distance) * (radius + distance)
      }
    }
  }
}

// The harm that must never happen. If there's something solid just past `edge`, on either side of
// the track, then every spot of the wagon at that level stays at least 50 mm short of that edge.
// No figure on the offer is overstated, either. That still holds with the spot lifted by any part
// of the headroom, or else shifted toward the edge by any part of the clearance on that side.
pub proof fn cleared_wagon_strikes_nothing(
  wagon: Wagon,
  route: Route,
  index: Int,
  axis: Int,
  spot: Spot,
  side: Side,
  edge: Distance,
  lift: Int,
  shift: Int,
) {
  require 0 <= index < route.sections.size
  require Offer(wagon, route).findings[index].is_cleared()

  spec section = route.sections[index]
  spec stated = Offer(wagon, route).findings[index].clearance

  require 0 <= lift <= (stated.roof else 0)
  require 0 <= shift <= if side == :inside { stated.middle } else { stated.ends }
  require lift == 0 or shift == 0
  require is_in_wagon(wagon, spot) and is_axis(wagon.frame, section.curve, axis)
  require clearance.is_solid(section.structure, side, edge + 1, spot.level + lift)

  claim not is_beyond(section.curve, axis, spot, side, edge - 50 - shift)

  // The spot is in some part, that part's reach holds it, and nothing solid is within that reach.
  is_in_some_part(wagon, spot)
  if swing.parts(wagon).first_where(it => is_in_part(it, spot)) is some(part) {
    stays_within_reach(wagon.frame, part, section.curve, axis, spot, side, edge - 50 - shift)
    if edge + 1 <= swing.reach(wagon.frame, part, section.curve).on(side) + 50 + shift {
      if shift == 0 {
        clearance.nothing_is_struck(wagon, section, part, side, edge + 1, spot.level + lift)
      } else {
        clearance.side_room_is_free(wagon, section, part, side, edge + 1, spot.level)
      }
    }
  }
}

// The promise isn't empty: every wagon has such an axis on every curve.
pub proof fn has_an_axis(frame: Frame, curve: Curve) {
  claim any axis: Int { is_axis(frame, curve, axis) }

  prove is_axis(frame, curve, swing.axis_distance(frame, curve.radius() else 60_000))
}

spec fn is_in_part(part: Part, spot: Spot) -> Bool {
  part.rear <= spot.along <= part.front
    and -part.half_width <= spot.across <= part.half_width
    and part.bottom <= spot.level <= part.top
}

proof fn is_in_some_part(wagon: Wagon, spot: Spot) {
  require is_in_wagon(wagon, spot)
  claim any part in swing.parts(wagon) { is_in_part(part, spot) }
}

proof fn stays_within_reach(
  frame: Frame,
  part: Part,
  curve: Curve,
  axis: Int,
  spot: Spot,
  side: Side,
  distance: Int,
) {
  require is_in_part(part, spot) and is_axis(frame, curve, axis)
  claim if swing.reach(frame, part, curve).on(side) <= distance {
    not is_beyond(curve, axis, spot, side, distance)
  }

  if curve.radius() is some(radius) {
    swing.reach_covers(frame, part, curve, radius, axis, spot.along, spot.across)
  }
}
