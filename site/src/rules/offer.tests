import ./container { Container }
import ./examples { between_walls, carrying, section }

fn route_of(sections: List<Section>) -> Route { Route { name: "Test", summary: "", sections } }

const roomy = between_walls(3_000, 3_000)

test "the middle and the ends both have to fit, and no room to spare is enough" {
  expect examine(carrying([]), section(between_walls(1_617, 1_660))).is_cleared()
  expect examine(carrying([]), section(between_walls(1_616, 1_660))).faults == [:middle]
  expect examine(carrying([]), section(between_walls(1_617, 1_659))).faults == [:ends]
  expect examine(carrying([]), section(between_walls(1_000, 1_000, roof: 1_199))).faults
    == [:middle, :ends, :roof]
}

test "one overloaded axle excludes a section, though the average axle is light" {
  wagon = carrying([Container { kind: :tank_20, station: 2, weight: 36_000 }])
  expect weight.heaviest_axle(wagon) == 18_052
  expect examine(wagon, section(roomy, axle_limit: 18_052)).is_cleared()
  expect examine(wagon, section(roomy, axle_limit: 18_051)).faults == [:axle]
}

test "a lopsided wagon isn't cleared anywhere" {
  wagon = carrying(
    [Container { kind: :box_20, station: -4, weight: 30_000 }],
    examples.long_frame.with_spacing(12_000),
  )
  expect examine(wagon, section(roomy)).faults == [:lopsided]
}

test "the quote is the lowest on the route, rounded down, even where that section is excluded" {
  weak = section(between_walls(1_000, 1_000), axle_limit: 18_024)
  offer = Offer(carrying([]), route_of([section(roomy), weak, section(roomy, axle_limit: 20_000)]))
  expect offer.findings.map(it => it.allowed_payload) == [67_600, 49_696, 57_600]
  expect offer.payload == 49_600
  expect offer.excluded().map(it => it.section) == [weak]
  expect offer.weakest().section == weak and offer.tightest().section == weak
  expect offer.cleared_count() == 2 and not offer.is_cleared()
}
