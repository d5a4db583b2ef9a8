// Changes to a wagon's load. A deck has few mounts, so each change looks at every way to place the
// containers, and picks the one that disturbs them least.
import ./container { Container, Kind, Mount }
import ./frame { Frame }
import ./wagon { Wagon }

// The stations where this deck has a mount of this size, with room for a container on it.
pub fn stations(frame: Frame, mount: Mount) -> List<Int> {
  kinds = Kind.all.filter(it => it.mount == mount)
  var found = List<Int>()
  for station in -6..=6 {
    if kinds.any(kind => wagon.is_seated(Container { kind, station, weight: kind.empty }, frame)) {
      found.push(station)
    }
  }

  found
}

// Every way to stand these containers on the frame. They keep their order in the list.
fn layouts(frame: Frame, containers: [Container]) -> List<Wagon> {
  var found = [Wagon.empty(frame)].list()
  for container in containers {
    var longer = List<Wagon>()
    for wagon in found {
      for station in -6..=6 {
        var next = wagon
        if next.place(Container { ..container, station }) { longer.push(next) }
      }
    }

    found = longer
  }

  found
}

// How many stations the containers of `before` have moved, in all.
fn movement(before: [Container], after: Wagon) -> Int {
  var stations = 0
  for index, container in before {
    stations += (after.containers[index].station - container.station).abs()
  }

  stations
}

// Adds a container that's loaded to two thirds of its rating, and moves the others if it has to.
// Returns none if there's no way to fit it in.
pub fn add(wagon: Wagon, kind: Kind) -> Wagon? {
  added = Container { kind, station: 0, weight: (kind.full * 2 / 3).round_down(1_000) }
  layouts(wagon.frame, wagon.containers + [added])
    .min_by(it => (movement(wagon.containers, it), it.moment().abs()))
}

pub fn remove(wagon: Wagon, index: Int) -> Wagon {
  var rest = wagon.containers
  rest.remove(index)
  Wagon.of(wagon.frame, rest) else panic("taking a container off can't unseat another")
}

pub fn reweigh(wagon: Wagon, index: Int, weight: Int) -> Wagon {
  var containers = wagon.containers
  kind = containers[index].kind
  containers[index].weight = weight.clamp(kind.empty, kind.full)
  Wagon.of(wagon.frame, containers) else panic("a weight can't unseat a container")
}

// Puts a container on the mount that's nearest to `center`. The others make way if they can.
pub fn move(wagon: Wagon, index: Int, center: Int) -> Wagon {
  layouts(wagon.frame, wagon.containers).min_by(it => {
    ((it.containers[index].center() - center).abs(), movement(wagon.containers, it))
  }) else panic("the wagon's own layout is always among them")
}

pub table Direction | sign: Int {
  rearward          | -1
  forward           | 1
}

// Moves a container to the next mount that it can have, or returns none if there's none that way.
pub fn nudge(wagon: Wagon, index: Int, direction: Direction) -> Wagon? {
  from = wagon.containers[index].station
  layouts(wagon.frame, wagon.containers)
    .filter(it => (it.containers[index].station - from) * direction.sign > 0)
    .min_by(it => ((it.containers[index].station - from).abs(), movement(wagon.containers, it)))
}

// Places the containers so that the two bogies share their weight as evenly as they can.
pub fn balance(wagon: Wagon) -> Wagon {
  layouts(wagon.frame, wagon.containers)
      .min_by(it => { (it.moment().abs(), movement(wagon.containers, it)) })
    else panic("the wagon's own layout is always among them")
}

// Carries the load over to another frame. If it can't all fit, the last loaded come off first.
pub fn reframe(wagon: Wagon, frame: Frame) -> Wagon {
  for count in reverse 1..=wagon.containers.size {
    kept = wagon.containers[..count]
    if layouts(frame, kept).min_by(it => movement(kept, it)) is some(best) { return best }
  }

  Wagon.empty(frame)
}
