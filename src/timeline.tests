fn turns(edit timeline: Timeline, paces: [Pace?], count: Size) -> List<Size> {
  var order = List<Size>()
  for _ in 0..count {
    order.push(timeline.advance(paces) else panic("somebody is standing"))
  }

  order
}

test "twice the pace gives twice the turns, and a tie goes to the one listed first" {
  var timeline = Timeline(2)
  expect turns(edit timeline, [10_000, 20_000], 6) == [1, 0, 1, 1, 0, 1]
  expect timeline.time == 2_000_000
}

test "a change of pace only affects what's left of the lap" {
  var timeline = Timeline(2)
  expect turns(edit timeline, [10_000, 20_000], 1) == [1]
  expect turns(edit timeline, [50_000, 20_000], 1) == [0]
  expect timeline.time == 500_000 + 100_000
}

test "a creature with no pace has no turns" {
  var timeline = Timeline(3)
  expect turns(edit timeline, [1, none, 1], 4) == [0, 2, 0, 2]
  expect timeline.advance([none, none, none]) is none
}

test "the faster of the two closest speeds goes first" {
  var timeline = Timeline(2)
  expect turns(edit timeline, [9999 * 100, 10_000 * 100], 4) == [1, 0, 1, 0]
}

test "at steady paces, a creature's nth turn comes at n laps / pace" (a: Pace, b: Pace, c: Pace) {
  paces = [a, b, c]
  var timeline = Timeline(3), laps = [1, 1, 1]
  for _ in 0..40 {
    actor = timeline.advance([a, b, c]) else panic("somebody is standing")
    expect timeline.time == (laps[actor] * lap).ceil_div(paces[actor])
    for other in 0..3 {
      expect (laps[actor] * paces[other], actor) <= (laps[other] * paces[actor], other)
    }

    laps[actor] += 1
  }
}
