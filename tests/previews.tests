import ../src/action { Action }
import ../src/battle { Battle }
import ../src/dice { Dice, Luck, Percent }
import ../src/rules { Ability, Setup, Step }
import ./helpers { hero, monster, start }

fn duel(seed: u64, miss_percent: Percent = 30) -> Battle {
  step = Step { effect: :damage(Dice { count: 2, sides: 6, plus: 1 }), miss_percent }
  start(Setup {
    seed,
    creatures: [hero("Ann"), monster("Imp")],
    abilities: [Ability { name: "Hit", cost: 1, steps: [step] }],
  })
}

fn hit(actor: Str, target: Str) -> Action { Action { actor, ability: "Hit", target } }

test "previews never alter later rolls" (seed: u64, previews: List<Luck>) {
  var battle = duel(seed), untouched = duel(seed)
  for action in [hit("Ann", "Imp"), hit("Imp", "Ann"), hit("Ann", "Imp")] {
    for luck in previews { _ = battle.preview(action, luck) }
    expect battle.play(action) == untouched.play(action)
  }
}

test "a preview with the real luck is what then happens" (seed: u64) {
  var battle = duel(seed)
  foreseen = battle.preview(hit("Ann", "Imp"), :real)
  expect battle.play(hit("Ann", "Imp")) == foreseen
}

test "the other previews give the extremes and the middle, whatever the seed" (seed: u64) {
  cases: List<(Luck, Percent, Text)> = [
    (:low, 0, "Imp loses 3 health, and has 17."),
    (:low, 1, "It misses Imp."),
    (:average, 50, "Imp loses 8 health, and has 12."),
    (:average, 51, "It misses Imp."),
    (:high, 99, "Imp loses 13 health, and has 7."),
    (:high, 100, "It misses Imp."),
  ]

  for (luck, miss_percent, expected) in cases {
    expect duel(seed, miss_percent).preview(hit("Ann", "Imp"), luck).events[3].sentence()
      == expected
  }
}

test "a preview is refused as the action would be" {
  expect duel(1).preview(hit("Imp", "Ann"), each(Luck.all)) fails :not_your_turn
}
