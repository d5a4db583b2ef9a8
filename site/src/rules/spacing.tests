import ./examples { between_walls, carrying, route_of, section }

// The trials of an empty wagon, on a curve between these walls.
fn survey_between(inside: Int, outside: Int) -> List<Trial> {
  survey(carrying([]), route_of([section(between_walls(inside, outside))]))
}

test "wider bogies take room from the middle, and give it to the ends" {
  trials = survey_between(1_700, 1_700)
  expect (trials[0].spacing, trials[trials.size - 1].spacing, trials.size) == (12_000, 20_200, 83)
  for index in 1..trials.size {
    expect trials[index].middle < trials[index - 1].middle
    expect trials[index].ends > trials[index - 1].ends
  }
}

// The two swings are equal when the spacing is a little under the length over √2.
test "between even walls, the best spacing is about 70% of the length" {
  expect best(survey_between(1_700, 1_700), 1).spacing == 16_800
}

test "the best spacing leans away from the nearer wall" {
  expect best(survey_between(1_450, 2_000), 1).spacing == 12_000
  expect best(survey_between(2_000, 1_450), 1).spacing == 20_200
}

// The middle has 300 mm to swing in and needs (a² + 1.8²) / 8R, so a can't pass 18.88 m.
test "a window is the run of spacings that clear everything" {
  expect windows(survey_between(1_700, 1_700), 1) == [(14_500, 18_800)]
  expect windows(survey_between(1_500, 1_500), 1) == []
}

const plain = Trial { spacing: 15_000, cleared: 3, middle: 40, ends: 90, quote: 50_000 }

// Each winner is worse in everything that matters less.
test "short of the whole line, the best clears most, has most room, carries most, and is widest" {
  winners = [
    Trial { spacing: 14_000, cleared: 4, middle: 10, ends: 10, quote: 40_000 },
    Trial { ..plain, spacing: 14_000, middle: 41, ends: 41, quote: 40_000 },
    Trial { ..plain, spacing: 14_000, ends: 40, quote: 50_100 },
    Trial { ..plain, spacing: 15_100, ends: 40 },
  ]
  for winner in winners {
    expect best([plain, winner], 5) == winner and best([winner, plain], 5) == winner
  }
}

test "of those that clear the whole line, the best carries most, has most room, and is widest" {
  winners = [
    Trial { ..plain, spacing: 14_000, middle: 0, ends: 0, quote: 50_100 },
    Trial { ..plain, spacing: 14_000, middle: 41, ends: 41 },
    Trial { ..plain, spacing: 15_100, ends: 40 },
  ]
  excluded = Trial { spacing: 16_000, cleared: 2, middle: 99, ends: 99, quote: 60_000 }
  for winner in winners {
    expect best([excluded, plain, winner], 3) == winner
      and best([winner, plain, excluded], 3) == winner
  }
}

test "on straight track, where every spacing is as good, the widest is best" {
  straight = section(between_walls(1_700, 1_700), curve: :straight)
  expect best(survey(carrying([]), route_of([straight])), 1).spacing == 20_200
}

test "a spacing that clears too few sections splits a window" {
  counts = [3, 3, 2, 3, 2, 2, 3, 3, 3]
  trials =
    List.filled_by(9, it => Trial { ..plain, spacing: 12_000 + it * 100, cleared: counts[it] })
  expect windows(trials, 3) == [(12_000, 12_100), (12_300, 12_300), (12_600, 12_800)]
}
