import ./examples { between_walls, carrying, section }
import ./route { AxleLimit }

fn rated(axle_limit: AxleLimit) -> Route {
  Route {
    name: "Test",
    summary: "",
    sections: [section(between_walls(3_000, 3_000), axle_limit: axle_limit)],
  }
}

// The tank has 6.0 t left of its rating, and 14.6 t an axle gives a quote of 36.0 t.
test "a rating is only named when it allows less than the quote does" {
  wagon = carrying([Container { kind: :tank_20, station: 0, weight: 30_000 }])
  expect spare(wagon, rated(14_575)) == Spare { weight: 5_900, stopped_by: none }
  expect spare(wagon, rated(14_600)) == Spare { weight: 6_000, stopped_by: none }
  expect spare(wagon, rated(14_625)) == Spare { weight: 6_000, stopped_by: 0 }
}

// The box reaches its rating at 52 × 30.4 / 25 = 63.23 t, when the tank weighs 32.8 t.
test "it's the fullest container that stops the spare weight, and not the heaviest" {
  wagon = carrying([
    Container { kind: :tank_20, station: -2, weight: 27_000 },
    Container { kind: :box_20, station: 2, weight: 25_000 },
  ])
  expect spare(wagon, rated(22_500)) == Spare { weight: 11_200, stopped_by: 1 }
}
