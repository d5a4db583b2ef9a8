import ./container { Container, Kind }
import ./examples { between_walls, carrying, is_overloaded, rated, roomy, route_of, section }
import ./frame { Frame }
import ./route { AxleLimit }
import ./swing

test "the middle and the ends both have to fit, and no room to spare is enough" {
  expect examine(carrying([]), section(between_walls(1_617, 1_660))).is_cleared()
  expect examine(carrying([]), section(between_walls(1_616, 1_660))).faults == [:middle]
  expect examine(carrying([]), section(between_walls(1_617, 1_659))).faults == [:ends]
  expect examine(carrying([]), section(between_walls(1_000, 1_000, roof: 1_199))).faults
    == [:middle, :ends, :roof]
}

test "one overloaded axle excludes a section, though the average axle is light" {
  wagon = carrying([Container { kind: :tank_20, station: 2, weight: 36_000 }])
  expect weight.heaviest_axle(wagon) == 18_052
  expect examine(wagon, rated(18_052)).is_cleared()
  expect examine(wagon, rated(18_051)).faults == [:axle]
}

test "a lopsided wagon isn't cleared anywhere" {
  wagon = carrying(
    [Container { kind: :box_20, station: -4, weight: 30_000 }],
    examples.long_frame.with_spacing(12_000),
  )
  expect examine(wagon, section(roomy)).faults == [:lopsided]
}

test "the quote is the lowest on the route, rounded down, even where that section is excluded" {
  weak = section(between_walls(1_000, 1_000), axle_limit: 18_024)
  route = route_of([section(roomy), weak, rated(20_000)])
  offer = Offer(carrying([]), route)
  expect offer.findings.map(it => it.allowed_payload) == [67_600, 49_696, 57_600]
  expect offer.quote == 49_600
  expect offer.excluded().map(it => it.section) == [weak]
  expect quote_limit(carrying([]), route) == :track(weak) and offer.tightest().section == weak
  expect offer.cleared_count() == 2 and not offer.is_cleared()
}

// These wheels are rated for 22,500 kg.
test "of limits that are reached together, the first section's track is named before the wheels" {
  stronger = rated(22_501)
  (first, second) = (section(roomy), section(roomy, curve: :straight))
  expect quote_limit(carrying([]), route_of([stronger, first, second])) == :track(first)
  expect quote_limit(carrying([]), route_of([stronger])) == :wheels
}

// The load is lopsided above 50,936 kg, which is just what 19,534 kg an axle allows.
test "the balance is only named if no axle's limit is passed as well" {
  wagon = carrying([Container { kind: :box_20, station: 4, weight: 20_000 }], Frame {
    ..examples.long_frame,
    bogie: :three_axle,
  })

  as_strong = rated(19_534)
  expect quote_limit(wagon, route_of([section(roomy), as_strong])) == :track(as_strong)
  expect quote_limit(wagon, route_of([rated(19_535)])) == :balance
}

// The exact allowance is 30,099.999 kg.
test "the quote is rounded down, though the next step is over by less than a gram" {
  wagon = carrying(
    [
      Container { kind: :bulk_30, station: 3, weight: 20_000 },
      Container { kind: :box_20, station: -2, weight: 12_192 },
    ],
    Frame { length: 22_042, height: 800, spacing: 12_192 },
  )
  expect Offer(wagon, route_of([rated(14_951)])).quote == 30_000
  expect is_overloaded(wagon, 30_100, 14_951) and not is_overloaded(wagon, 30_099, 14_951)
}

test "the quote overloads nothing, and another 100 kg would" (
  frame: Frame,
  first: Container,
  others: List<Container>,
  limits: (AxleLimit, AxleLimit),
) {
  var wagon = Wagon.empty(frame)
  for container in [first] + others { _ = wagon.place(container) }
  if wagon.containers.is_empty() {
    _ = wagon.place(Container { kind: :box_20, station: 2, weight: 9_000 })
  }

  offer = Offer(wagon, route_of([rated(limits.0), rated(limits.1)]))
  weakest = min(limits.0, limits.1)
  expect not is_overloaded(wagon, offer.quote, weakest)
  expect is_overloaded(wagon, offer.quote + 100, weakest)
  expect offer.is_cleared() == not is_overloaded(wagon, wagon.payload(), weakest)
}

// The proofs take the tables of sizes and ratings as given, so these two read them back.
test "each kind of container is cleared by a gap of just its own size" {
  sizes: List<(Kind, Int, Int)> = [
    (:box_20, 2_438, 2_591),
    (:tank_20, 2_438, 2_591),
    (:bulk_30, 2_500, 2_700),
    (:box_40, 2_438, 2_591),
    (:high_cube_40, 2_438, 2_896),
    (:reefer_45, 2_600, 2_896),
  ]
  expect sizes.map(it => it.0) == Kind.all
  for (kind, width, height) in sizes {
    wagon = carrying([Container { kind, station: 0, weight: 10_000 }])
    gap = section(between_walls(width / 2 + 50, 3_000, roof: 1_150 + height + 50), curve: :straight)
    expect clearance.room(wagon, swing.parts(wagon)[1], gap, :inside) == 0
    expect examine(wagon, gap).clearance.roof == 0
  }
}

test "on the strongest track, an axle's limit is its wheels' rating" {
  limits = [800, 1_000, 1_300].map(height => {
    wagon = carrying([], Frame { ..examples.long_frame, height })
    examine(wagon, rated(25_000)).axle_limit
  })

  expect limits == [16_000, 20_000, 22_500]
}
