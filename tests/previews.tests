import ../src/action { Action }
import ../src/battle { Battle, Turn }
import ../src/dice { Dice, Luck, Percent }
import ../src/rules { Ability, Reaction, Setup, Step }
import ./helpers { hero, monster, start }

fn duel(seed: u64, miss_percent: Percent = 30) -> Battle {
  step = Step { effect: :damage(Dice { count: 2, sides: 6, plus: 1 }), miss_percent }
  start(Setup {
    seed,
    creatures: [hero("Ann", health: 20), monster("Imp", health: 20)],
    abilities: [Ability { name: "Hit", cost: 1, steps: [step] }],
  })
}

fn hit(actor: Str, target: Str) -> Action { Action { actor, ability: "Hit", target } }

test "previews never alter later rolls" (seed: u64, previews: List<Luck>) {
  var battle = duel(seed), untouched = duel(seed)
  for action in [hit("Ann", "Imp"), hit("Imp", "Ann"), hit("Ann", "Imp")] {
    for luck in previews { _ = battle.preview(action, luck) }
    expect battle.play(action) == untouched.play(action)
  }
}

test "a preview with the real luck is what then happens" (seed: u64) {
  var battle = duel(seed)
  foreseen = battle.preview(hit("Ann", "Imp"), :real)
  expect battle.play(hit("Ann", "Imp")) == foreseen
}

test "the other previews give the extremes and the middle, whatever the seed" (seed: u64) {
  cases: List<(Luck, Percent, Text)> = [
    (:low, 0, "Imp loses 3 health, and has 17."),
    (:low, 1, "It misses Imp."),
    (:average, 50, "Imp loses 8 health, and has 12."),
    (:average, 51, "It misses Imp."),
    (:high, 99, "Imp loses 13 health, and has 7."),
    (:high, 100, "It misses Imp."),
  ]

  for (luck, miss_percent, expected) in cases {
    expect duel(seed, miss_percent).preview(hit("Ann", "Imp"), luck).events[3].sentence()
      == expected
  }
}

test "a preview is refused as the action would be" {
  expect duel(1).preview(hit("Imp", "Ann"), each(Luck.all)) fails :not_your_turn
}

fn gamble(seed: u64) -> Battle {
  d6 = Step { effect: :damage(Dice { count: 1, sides: 6 }) }
  d8 = Step { effect: :damage(Dice { count: 1, sides: 8 }) }
  start(Setup {
    seed,
    creatures: [hero("Ann", health: 5), monster("Imp", ["Riposte"], health: 6)],
    abilities: [Ability { name: "Hit", steps: [d6] }],
    reactions: [
      Reaction {
        name: "Riposte",
        trigger: :hurt,
        instigator: :enemy,
        target: :instigator,
        steps: [d8],
      },
    ],
  })
}

fn left_to_ann(turn: Turn) -> Int {
  5 - turn.events.sum(event => if event.creature == "Ann" and event.change is :hurt(wound) {
    wound.amount
  } else {
    0
  })
}

test "one luck sets everyone's dice, so all three can hide a defeat, as README.md warns" {
  action = hit("Ann", "Imp")
  lucks: List<Luck> = [:low, :average, :high]
  expect lucks.map(luck => left_to_ann(gamble(0).preview(action, luck))) == [4, 1, 5]

  var defeats = 0
  for seed in 0..1200 {
    var battle = gamble(u64(seed))
    if left_to_ann(battle.play(action)) == 0 { defeats += 1 }
  }

  expect 450 <= defeats <= 550  // That's five in twelve, give or take three standard deviations.
}
