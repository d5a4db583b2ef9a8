import ./container { Container }
import ./examples { carrying, long_frame, rated }
import ./frame { Frame }

const forward_box = Container { kind: :box_20, station: 2, weight: 20_000 }

// The box is 3.068 m ahead of the middle, so the front takes 1/2 + 3.068/16 of it, or 13,835 kg.
test "the nearer bogie takes more of a container's weight" {
  wagon = carrying([forward_box])
  expect axle_load(wagon, :front) == 12_518  // (11,200 + 13,835) / 2
  expect axle_load(wagon, :rear) == 8_683    // (11,200 + 6,165) / 2
  expect heaviest_axle(carrying([Container { ..forward_box, station: -2 }])) == 12_518
}

test "an empty wagon is allowed what all its axles can carry, less its own weight" {
  expect allowed_payload(carrying([]), rated(20_000)) == 80_000 - 22_400
  expect allowed_payload(carrying([], Frame { ..long_frame, bogie: :three_axle }), rated(20_000))
    == 120_000 - 27_200
}

test "small wheels limit the payload on strong track" {
  expect allowed_payload(carrying([], Frame { ..long_frame, height: 900 }), rated(22_500))
    == 64_000 - 22_400
}

test "a load that's off center is allowed less" {
  expect allowed_payload(carrying([forward_box]), rated(20_000)) == 41_633  // 28,800 / 0.69175
}

// The front takes 1/2 + 6.136/16 of the load, and reaches three quarters of the total at
// 27,200 / 0.534 kg.
test "a lopsided load is limited before any axle is" {
  frame = Frame { ..long_frame, bogie: :three_axle }
  expect allowed_payload(carrying([Container { ..forward_box, station: 4 }], frame), rated(22_500))
    == 50_936
}

test "a heavy container beyond a bogie all but lifts the other end" {
  frame = Frame { length: 24_500, height: 1_150, spacing: 12_300 }
  wagon = carrying([Container { kind: :tank_20, station: 6, weight: 36_000 }], frame)
  expect axle_load(wagon, :rear) < 1_500 and not is_balanced(wagon)
  expect is_balanced(carrying([forward_box]))
}
