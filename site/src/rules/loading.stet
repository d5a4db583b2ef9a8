// Changes to a wagon's load. A deck has few mounts, so each change looks at every way to place the
// containers, and picks the one that disturbs them least.
import ./container { Container, Kind, Mount, Station }
import ./frame { Frame }
import ./offer { Offer, examine }
import ./route { Route }
import ./wagon { Wagon, is_seated }
import ./weight

// Whether two loads are the same containers with the same weights, wherever each stands.
pub spec fn is_same_cargo(a: [Container], b: [Container]) -> Bool {
  a.size == b.size and every index in 0..a.size {
    a[index].kind == b[index].kind and a[index].weight == b[index].weight
  }
}

// Whether the wagon is this frame with these containers, on any mounts. A Wagon is any load that
// keeps the loading rules, so `every other: Wagon` goes over every legal way to stand them.
pub spec fn is_layout(wagon: Wagon, frame: Frame, containers: [Container]) -> Bool {
  wagon.frame == frame and is_same_cargo(wagon.containers, containers)
}

// The stations where this deck has a mount of this size, with room for a container on it.
pub fn stations(frame: Frame, mount: Mount) -> List<Int> {
  claim every station: Station {
    result.has(station) == any kind: Kind {
      kind.mount == mount and is_seated(Container { kind, station, weight: kind.empty }, frame)
    }
  }

  kinds = Kind.all.filter(it => it.mount == mount)
  var found = List<Int>()
  for station in -6..=6 {
    if kinds.any(kind => is_seated(Container { kind, station, weight: kind.empty }, frame)) {
      found.push(station)
    }
  }

  found
}

// Every way to stand these containers on the frame. They keep their order in the list.
fn layouts(frame: Frame, containers: [Container]) -> List<Wagon> {
  claim every wagon in result { is_layout(wagon, frame, containers) }
  claim every other: Wagon {
    if is_layout(other, frame, containers) { result.has(other) }
  }

  var found = [Wagon.empty(frame)].list()
  for done, container in containers {
    invariant every wagon in found { is_layout(wagon, frame, containers[..done]) }
    invariant every other: Wagon {
      if is_layout(other, frame, containers) {
        any wagon in found { wagon.containers == other.containers[..done] }
      }
    }

    found = found.flat_map(wagon => placements(wagon, container))
  }

  found
}

// Every way to add the container without moving the others.
fn placements(wagon: Wagon, container: Container) -> List<Wagon> {
  spec count = wagon.containers.size
  claim every it in result {
    it.containers.size == count + 1 and goes_on_with(it, wagon, container)
  }

  claim every other: Wagon {
    if goes_on_with(other, wagon, container) {
      any it in result { it.containers == other.containers[..count + 1] }
    }
  }

  var found = List<Wagon>()
  for station in -6..=6 {
    invariant every other: Wagon {
      if goes_on_with(other, wagon, container) and other.containers[count].station < station {
        any it in found { it.containers == other.containers[..count + 1] }
      }
    }

    var next = wagon
    if next.place(Container { ..container, station }) { found.push(next) }
  }

  found
}

// Whether `longer` starts with the wagon's load just as it stands, and has this container next.
spec fn goes_on_with(longer: Wagon, wagon: Wagon, container: Container) -> Bool {
  count = wagon.containers.size
  longer.frame == wagon.frame
    and longer.containers.size > count
    and longer.containers[..count] == wagon.containers
    and longer.containers[count].kind == container.kind
    and longer.containers[count].weight == container.weight
}

// How many stations the containers of `before` have moved, in all.
pub spec fn stations_moved(before: [Container], after: Wagon) -> Int {
  require before.size <= after.containers.size

  range_list(0, before.size).sum(it => (after.containers[it].station - before[it].station).abs())
}

fn movement(before: [Container], after: Wagon) -> Int {
  require before.size <= after.containers.size
  claim result == stations_moved(before, after)
  claim 0 <= result <= 12 * before.size
  claim (result == 0) == every index, it in before { after.containers[index].station == it.station }

  var stations = 0
  for index, container in before {
    stations += (after.containers[index].station - container.station).abs()
  }

  stations
}

// Whether `larger` has the wagon's frame and cargo, on any mounts, and then a container of this
// kind.
pub spec fn has_one_more(larger: Wagon, wagon: Wagon, kind: Kind) -> Bool {
  count = wagon.containers.size
  larger.frame == wagon.frame
    and larger.containers.size == count + 1
    and is_same_cargo(larger.containers[..count], wagon.containers)
    and larger.containers[count].kind == kind
}

// Adds a container that's loaded to two thirds of its rating, and moves the others if it has to.
// Returns none if there's no way to fit it in.
pub fn add(wagon: Wagon, kind: Kind) -> Wagon? {
  claim never panics
  claim if result is some(it) { has_one_more(it, wagon, kind) }
  claim if result is none {
    every other: Wagon { not has_one_more(other, wagon, kind) }
  }

  // It weighs whole tonnes, and the others move no more than they have to.
  claim if result is some(it) { it.containers[wagon.containers.size].weight % 1_000 == 0 }
  claim every other: Wagon {
    if result is some(it) and is_layout(other, wagon.frame, it.containers) {
      stations_moved(wagon.containers, it) <= stations_moved(wagon.containers, other)
    }
  }

  added = Container { kind, station: 0, weight: (kind.full * 2 / 3).round_down(1_000) }

  // A weight never decides where a container can stand.
  prove every other: Wagon {
    if has_one_more(other, wagon, kind) {
      is_layout(
        reweigh(other, wagon.containers.size, added.weight),
        wagon.frame,
        wagon.containers + [added],
      )
    }
  }

  layouts(wagon.frame, wagon.containers + [added])
    .min_by(it => (movement(wagon.containers, it), it.moment().abs()))
}

pub fn remove(wagon: Wagon, index: Int) -> Wagon {
  require 0 <= index < wagon.containers.size
  claim never panics
  claim result.frame == wagon.frame and result.containers == wagon.containers.without(index)

  var rest = wagon.containers
  rest.remove(index)
  Wagon.of(wagon.frame, rest) else panic("taking a container off can't unseat another")
}

pub fn reweigh(wagon: Wagon, index: Int, weight: Int) -> Wagon {
  require 0 <= index < wagon.containers.size

  spec before = wagon.containers[index]
  spec after = Container { ..before, weight: weight.clamp(before.kind.empty, before.kind.full) }
  claim never panics
  claim result.frame == wagon.frame
    and result.containers == wagon.containers.with_item_at(index, after)

  var containers = wagon.containers
  kind = containers[index].kind
  containers[index].weight = weight.clamp(kind.empty, kind.full)
  Wagon.of(wagon.frame, containers) else panic("a weight can't unseat a container")
}

// Puts a container on the mount that's nearest to `center`. The others make way if they can.
pub fn move(wagon: Wagon, index: Int, center: Int) -> Wagon {
  require 0 <= index < wagon.containers.size
  require -1_000_000 <= center <= 1_000_000  // A drag stays well within this kilometer.
  claim never panics
  claim is_layout(result, wagon.frame, wagon.containers)
  claim every other: Wagon {
    if is_layout(other, wagon.frame, wagon.containers) {
      (result.containers[index].center() - center).abs()
        <= (other.containers[index].center() - center).abs()
    }
  }

  // The others move no more than they have to.
  claim every other: Wagon {
    if is_layout(other, wagon.frame, wagon.containers)
        and other.containers[index] == result.containers[index] {
      stations_moved(wagon.containers, result) <= stations_moved(wagon.containers, other)
    }
  }

  layouts(wagon.frame, wagon.containers).min_by(it => {
    ((it.containers[index].center() - center).abs(), movement(wagon.containers, it))
  }) else panic("the wagon's own layout is always among them")
}

pub table Direction | sign: Int {
  rearward          | -1
  forward           | 1
}

// How many stations a container has gone in this direction.
pub spec fn progress(before: Wagon, after: Wagon, index: Int, direction: Direction) -> Int {
  require 0 <= index < before.containers.size and index < after.containers.size

  (from, to) = (before.containers[index].station, after.containers[index].station)
  if direction == :forward { to - from } else { from - to }
}

// Moves a container to the next mount that it can have, or returns none if there's none that way.
pub fn nudge(wagon: Wagon, index: Int, direction: Direction) -> Wagon? {
  require 0 <= index < wagon.containers.size
  claim never panics
  claim if result is some(it) {
    is_layout(it, wagon.frame, wagon.containers) and progress(wagon, it, index, direction) > 0
  }

  // If any layout has it further that way, it goes to the nearest such mount.
  claim every other: Wagon {
    if is_layout(other, wagon.frame, wagon.containers)
        and progress(wagon, other, index, direction) > 0 {
      result is some(it)
        and progress(wagon, it, index, direction) <= progress(wagon, other, index, direction)
    }
  }

  // The others move no more than they have to.
  claim every other: Wagon {
    if result is some(it)
        and is_layout(other, wagon.frame, wagon.containers)
        and other.containers[index] == it.containers[index] {
      stations_moved(wagon.containers, it) <= stations_moved(wagon.containers, other)
    }
  }

  from = wagon.containers[index].station
  layouts(wagon.frame, wagon.containers)
    .filter(it => (it.containers[index].station - from) * direction.sign > 0)
    .min_by(it => ((it.containers[index].station - from).abs(), movement(wagon.containers, it)))
}

// Whether `after` is cleared in every section of the route where `before` is.
pub spec fn stays_cleared(before: Wagon, after: Wagon, route: Route) -> Bool {
  every section in route.sections {
    if examine(before, section).is_cleared() { examine(after, section).is_cleared() }
  }
}

// Places the containers so that the two bogies share their weight as evenly as they can, without
// swinging into a section that's cleared now.
pub fn balance(wagon: Wagon, route: Route) -> Wagon {
  claim never panics
  claim is_layout(result, wagon.frame, wagon.containers)

  // The harm that must never happen: someone takes the advice, and loses a section or some payload.
  claim stays_cleared(wagon, result, route)
  claim if Offer(wagon, route).is_cleared() { Offer(result, route).is_cleared() }
  claim Offer(result, route).quote >= Offer(wagon, route).quote

  // No layout that stays cleared is more even, and of those that are as even, none moves them less.
  claim every other: Wagon {
    if is_layout(other, wagon.frame, wagon.containers) and stays_cleared(wagon, other, route) {
      result.moment().abs() <= other.moment().abs()
    }
  }

  claim every other: Wagon {
    if is_layout(other, wagon.frame, wagon.containers)
        and stays_cleared(wagon, other, route)
        and other.moment().abs() == result.moment().abs() {
      stations_moved(wagon.containers, result) <= stations_moved(wagon.containers, other)
    }
  }

  cleared = route.sections.filter(it => examine(wagon, it).is_cleared())
  best = layouts(wagon.frame, wagon.containers)
      .filter(layout => cleared.all(it => examine(layout, it).is_cleared()))
      .min_by(it => (it.moment().abs(), movement(wagon.containers, it)))
    else panic("the wagon's own layout is always among them")
  proof evening_keeps_quote(wagon, best, route)
  best
}

proof fn evening_keeps_quote(before: Wagon, after: Wagon, route: Route) {
  require is_layout(after, before.frame, before.containers)
  require after.moment().abs() <= before.moment().abs()
  claim Offer(after, route).quote >= Offer(before, route).quote

  prove after.payload() == before.payload()
  prove every section in route.sections {
    weight.allowed_payload(after, section) >= weight.allowed_payload(before, section)
  } by {
    weight.evening_keeps_allowance(before, after, section)
  }
}

// Whether any layout is more even than this one, whatever it would strike.
pub fn has_more_even_layout(wagon: Wagon) -> Bool {
  claim never panics
  claim result == any other: Wagon {
    is_layout(other, wagon.frame, wagon.containers) and other.moment().abs() < wagon.moment().abs()
  }

  layouts(wagon.frame, wagon.containers).any(it => it.moment().abs() < wagon.moment().abs())
}

// Carries the load over to another frame. If it can't all fit, the last loaded come off first.
pub fn reframe(wagon: Wagon, frame: Frame) -> Wagon {
  spec kept_count = result.containers.size
  claim never panics
  claim kept_count <= wagon.containers.size
    and is_layout(result, frame, wagon.containers[..kept_count])

  // No layout keeps a longer run of the first ones.
  claim every other: Wagon {
    every count in 0..=wagon.containers.size {
      if is_layout(other, frame, wagon.containers[..count]) { count <= kept_count }
    }
  }

  // They move no more than they have to, so if they can all stay where they are, they do.
  claim every other: Wagon {
    if is_layout(other, frame, result.containers) {
      stations_moved(wagon.containers[..kept_count], result)
        <= stations_moved(wagon.containers[..kept_count], other)
    }
  }

  claim if every it in wagon.containers { is_seated(it, frame) } {
    result.containers == wagon.containers
  }

  prove if every it in wagon.containers { is_seated(it, frame) } {
    Wagon.of(frame, wagon.containers) is some(unmoved)
      and is_layout(unmoved, frame, wagon.containers)
      and unmoved.containers == wagon.containers
  }

  for count in reverse 1..=wagon.containers.size {
    invariant every other: Wagon {
      every more in count + 1..=wagon.containers.size {
        not is_layout(other, frame, wagon.containers[..more])
      }
    }

    kept = wagon.containers[..count]
    if layouts(frame, kept).min_by(it => movement(kept, it)) is some(best) { return best }
  }

  Wagon.empty(frame)
}
