test "2d6+3 rolls everything from 5 to 15, and nothing else" {
  var roller = Roller(1), seen = Set<Int>()
  for _ in 0..1000 { seen.add(roller.roll(Dice { count: 2, sides: 6, plus: 3 })) }
  expect seen.keys().sorted() == List.filled_by(11, i => i + 5)
}

test "a roll is within what its dice can show" (seed: u64, dice: Dice) {
  var roller = Roller(seed)
  expect Int(dice.count) <= roller.roll(dice) - dice.plus <= Int(dice.count) * dice.sides
}

test "a fixed amount and a sure hit use no luck" {
  var roller = Roller(1), fresh = Roller(1)
  expect roller.roll(Dice { plus: 4 }) == 4 and not roller.misses(0)
  expect roller.rng.next() == fresh.rng.next()
}

test "misses come as often as their percentage says" {
  var roller = Roller(1), rare = 0
  for _ in 0..10_000 {
    expect roller.misses(100)
    if roller.misses(1) { rare += 1 }
  }

  expect 70 <= rare <= 130
}

test "any dice that have sides roll at least 1" (seed: u64, dice: Dice) {
  var roller = Roller(seed)
  expect (roller.roll(dice) > dice.plus) == (dice.sides > 0)
}
