import ./examples { carrying, is_overloaded, rated, route_of }
import ./frame { Frame }
import ./route { AxleLimit }

// The tank has 6.0 t left of its rating, and 14.6 t an axle gives a quote of 36.0 t.
test "a rating is only named when it allows less than the quote does" {
  wagon = carrying([Container { kind: :tank_20, station: 0, weight: 30_000 }])
  expect spare(wagon, route_of([rated(14_575)])) == Spare { weight: 5_900, stopped_by: none }
  expect spare(wagon, route_of([rated(14_600)])) == Spare { weight: 6_000, stopped_by: none }
  expect spare(wagon, route_of([rated(14_625)])) == Spare { weight: 6_000, stopped_by: 0 }
}

// The box reaches its rating at 52 × 30.4 / 25 = 63.23 t, when the tank weighs 32.8 t.
test "it's the fullest container that stops the spare weight, and not the heaviest" {
  wagon = carrying([
    Container { kind: :tank_20, station: -2, weight: 27_000 },
    Container { kind: :box_20, station: 2, weight: 25_000 },
  ])
  expect spare(wagon, route_of([rated(22_500)])) == Spare { weight: 11_200, stopped_by: 1 }
}

// Beyond its bogie, the first tank lifts the other end, so it has to be heavy enough as well.
test "a container's range has two ends, or there may be none" {
  first = Container { kind: :tank_20, station: -6, weight: 20_000 }
  wagon = carrying([first, Container { ..first, station: 6, weight: 28_400 }], Frame {
    length: 24_600,
    height: 1_150,
    spacing: 17_800,
  })

  line = route_of([rated(20_000)])
  expect weight_range(wagon, line, 0) == WeightRange { least: 14_700, most: 28_600 }
  expect weight_range(wagon, line, 1) == WeightRange { least: 3_700, most: 28_400 }
  expect weight_range(reweigh(wagon, 1, 30_000), line, 0) is none
}

test "a range holds just the weights that overload nothing, by a separate count of moments" (
  frame: Frame,
  containers: List<Container>,
  axle_limit: AxleLimit,
) {
  var wagon = Wagon.empty(frame)
  for it in containers {
    wagon = loading.add(wagon, it.kind) else continue
    last = wagon.containers.size - 1
    wagon = loading.move(reweigh(wagon, last, it.weight), last, it.center())
  }

  for index, container in wagon.containers {
    range = weight_range(wagon, route_of([rated(axle_limit)]), index)
    for tried in container.kind.empty..=container.kind.full by 100 {
      changed = reweigh(wagon, index, tried)
      expect (range is some(it) and it.least <= tried <= it.most)
        == not is_overloaded(changed, changed.payload(), axle_limit)
    }
  }
}
