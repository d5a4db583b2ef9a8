import ./examples { between_walls, carrying, section }

fn route_between(inside: Int, outside: Int) -> Route {
  Route { name: "Test", summary: "", sections: [section(between_walls(inside, outside))] }
}

test "wider bogies take room from the middle, and give it to the ends" {
  trials = survey(carrying([]), route_between(1_700, 1_700))
  expect (trials[0].spacing, trials[trials.size - 1].spacing, trials.size) == (12_000, 20_200, 83)
  for index in 1..trials.size {
    expect trials[index].middle < trials[index - 1].middle
    expect trials[index].ends > trials[index - 1].ends
  }
}

// The two swings are equal when the spacing is a little under the length over √2.
test "between even walls, the best spacing is about 70% of the length" {
  expect best(survey(carrying([]), route_between(1_700, 1_700))).spacing == 16_800
}

test "the best spacing leans away from the nearer wall" {
  expect best(survey(carrying([]), route_between(1_450, 2_000))).spacing == 12_000
  expect best(survey(carrying([]), route_between(2_000, 1_450))).spacing == 20_200
}

// The middle has 300 mm to swing in and needs (a² + 1.8²) / 8R, so a can't pass 18.88 m.
test "a window is the run of spacings that clear everything" {
  expect windows(survey(carrying([]), route_between(1_700, 1_700)), 1) == [(14_500, 18_800)]
  expect windows(survey(carrying([]), route_between(1_500, 1_500)), 1) == []
}
