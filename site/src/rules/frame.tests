const sixty_foot = Frame { length: 18_400, height: 1_150, spacing: 14_200 }

test "the bogies move in when the deck gets too short for them, and out when it gets too long" {
  expect sixty_foot.with_length(20_000).spacing == 14_200
  expect sixty_foot.with_length(15_000).spacing == 11_200
  expect sixty_foot.with_spacing(0).spacing == 9_200
  expect sixty_foot.with_spacing(0).with_length(24_500).spacing == 12_300
  expect sixty_foot.with_spacing(99_000).spacing == 14_600
}

test "a lower deck has smaller wheels" {
  ratings = [949, 950, 1_099, 1_100].map(height => Frame { ..sixty_foot, height }.wheels())
  expect ratings == [:small, :medium, :medium, :standard]
}

test "the tare is the deck and both bogies" {
  expect sixty_foot.tare() == 10_120 + 9_200
  expect Frame { ..sixty_foot, bogie: :three_axle }.tare() == 10_120 + 14_000
}
