// A frame with its containers. Only this file can make a Wagon, so none breaks the loading rules.
import json { Json }
import ./container { Container, is_mount_at }
import ./frame { Frame }

pub type Wagon { pub readonly frame: Frame, pub readonly containers: List<Container> }
  // Each container sits on a mount of its own size, and doesn't hang over the deck's ends.
  claim every it in @containers { is_mount_at(it.kind.mount, it.station) }
  claim every it in @containers {
    -@frame.length <= 2 * it.rear() and 2 * it.front() <= @frame.length
  }
  // No two containers overlap.
  // allow(slow-guard): a longer list than a deck can hold has an overlap among its first five.
  claim every later in 0..@containers.size {
    every earlier in 0..later { are_apart(@containers[earlier], @containers[later]) }
  }

pub Wagon is Json

fn are_apart(a: Container, b: Container) -> Bool { a.front() <= b.rear() or b.front() <= a.rear() }

pub fn is_seated(container: Container, frame: Frame) -> Bool {
  spec is_on_deck = -frame.length <= 2 * container.rear() and 2 * container.front() <= frame.length
  claim result == (is_mount_at(container.kind.mount, container.station) and is_on_deck)

  is_mount_at(container.kind.mount, container.station)
    and 2 * container.center().abs() + container.kind.length <= frame.length
}

pub fn Wagon.empty(frame: Frame) -> Wagon { Wagon { frame, containers: [] } }

// Returns false, and changes nothing, if the container has no mount there or another is in its way.
pub fn Wagon.place(edit self, container: Container) -> Bool {
  spec has_room = every other in old @containers { are_apart(other, container) }
  claim result == (is_seated(container, @frame) and has_room)
  claim @frame == old @frame
  claim @containers == if result { old @containers + [container] } else { old @containers }

  if not is_seated(container, @frame) { return false }
  if @containers.any(other => not are_apart(other, container)) { return false }
  @containers.push(container)
  true
}

// Returns none unless every container can stand just where it says.
pub fn Wagon.of(frame: Frame, containers: [Container]) -> Wagon? {
  spec are_all_apart = every later in 0..containers.size {
    every earlier in 0..later { are_apart(containers[earlier], containers[later]) }
  }

  claim (result is not none) == (are_all_apart and every it in containers { is_seated(it, frame) })
  claim if result is some(it) { it.frame == frame and it.containers == containers }

  var wagon = Wagon.empty(frame)
  for container in containers {
    if not wagon.place(container) { return none }
  }

  wagon
}

// What's on the deck, counting the containers themselves.
pub fn Wagon.payload(self) -> Int {
  claim never panics
  claim 0 <= result <= 500_000 and (result == 0) == @containers.is_empty()

  proof holds_few_containers(self)
  @containers.sum(it => it.weight)
}

// How much the load tips the wagon forward, in kilogram-millimeters.
pub fn Wagon.moment(self) -> Int {
  claim never panics
  claim -5_000_000_000 <= result <= 5_000_000_000

  proof holds_few_containers(self)
  @containers.sum(it => it.weight * it.center())
}

// This loose bound is enough to keep sums from overflowing.
pub proof fn holds_few_containers(wagon: Wagon) {
  claim wagon.containers.size <= 13

  // There are 13 stations, and no two containers share one.
  pigeonhole_in_range(wagon.containers, it => it.station, -6, 7)
}

// The rule again, in terms of the harm: no spot along the deck is inside two containers.
pub proof fn no_spot_is_shared(wagon: Wagon, first: Int, second: Int, spot: Int) {
  require 0 <= first < second < wagon.containers.size

  spec a = wagon.containers[first]
  spec b = wagon.containers[second]
  claim not (2 * (spot - a.center()).abs() < a.kind.length
    and 2 * (spot - b.center()).abs() < b.kind.length)
}
