import ../src/action { Action, Refusal }
import ../src/battle { Battle }
import ../src/dice { Dice }
import ../src/rules { Ability, Creature, Setup, Step }
import ./helpers {
  damage, fighter, heal, healths, hero, missing, monster, pass, pass_turns, start, story, use,
}

fn skirmish() -> Battle {
  start(Setup {
    creatures: [hero("Ann", health: 20), monster("Imp", health: 20), monster("Orc", health: 20)],
    abilities: [
      Ability { name: "Drain", cost: 6, steps: [damage(5), heal(9, :user)] },
      Ability { name: "Slay", steps: [damage(99), damage(1)] },
      Ability { name: "Flail", steps: [missing(damage(5))] },
      Ability { name: "Gamble", steps: [Step { effect: :damage(Dice { count: 1, sides: 19 }) }] },
      Ability {
        name: "Focus",
        aim: :ally,
        steps: [Step { effect: :restore_mana(Dice { plus: 9 }) }],
      },
      Ability { name: "Quake", aim: :nobody, steps: [damage(3, :enemies), damage(1, :allies)] },
      Ability { name: "Meteor", cost: 11, aim: :nobody },
    ],
  })
}

test "an ability is paid for, and then its steps land in order" {
  var battle = skirmish()
  use(edit battle, "Drain", "Imp")
  expect story(use(edit battle, "Drain", "Ann")) == """
    0 Imp's turn begins.
    1 Imp uses Drain on Ann. [0]
    2 Imp spends 6 mana, and has 4. [1]
    3 Ann loses 5 health, and has 15. [1]
    4 Imp regains 5 health, and has 20. [1]
    5 Imp's turn ends. [0]
    """
  expect use(edit battle, "Focus", "Imp").events[2].sentence() == "Imp regains 6 mana, and has 10."
}

test "a step can land on a whole side" {
  var battle = skirmish()
  pass(edit battle)
  use(edit battle, "Quake")
  expect healths(battle) == [17, 19, 19]
}

test "a step that misses or changes nothing says so" {
  var battle = skirmish()
  expect use(edit battle, "Flail", "Imp").events[2].sentence() == "It misses Imp."
  expect use(edit battle, "Focus", "Imp").events[2].sentence() == "Imp is unaffected."
}

test "a defeated creature is hit no more, has no turns and can't be a target" {
  var battle = skirmish()
  expect story(use(edit battle, "Slay", "Imp")) == """
    0 Ann's turn begins.
    1 Ann uses Slay on Imp. [0]
    2 Imp loses 20 health, and has 0. [1]
    3 Imp is defeated. [2]
    4 Ann's turn ends. [0]
    """
  expect pass_turns(edit battle, 3) == "Orc Ann Orc"
  expect use(edit battle, "Slay", "Imp") fails :invalid_target
}

test "a refused action spends no mana, no turn and no dice" {
  refusals: List<(Action, Refusal)> = [
    (Action { actor: "Imp", ability: "Gamble", target: "Ann" }, :not_your_turn),
    (Action { actor: "Ann", ability: "Juggle" }, :unknown_ability),
    (Action { actor: "Ann", ability: "Meteor" }, :not_enough_mana),
    (Action { actor: "Ann", ability: "Drain" }, :target_needed),
    (Action { actor: "Ann", ability: "Drain", target: "Ann" }, :invalid_target),
    (Action { actor: "Ann", ability: "Drain", target: "Nobody" }, :invalid_target),
    (Action { actor: "Ann", ability: "Focus", target: "Imp" }, :invalid_target),
    (Action { actor: "Ann", ability: "Quake", target: "Imp" }, :invalid_target),
    (Action { actor: "Ann", target: "Imp" }, :invalid_target),
  ]

  var battle = skirmish(), untouched = skirmish()
  for (action, reason) in refusals {
    _ = battle.play(action) catch refusal {
      expect refusal == reason
      continue
    }

    panic("{action} was allowed")
  }

  expect fighter(battle, "Ann").mana == 10
  expect use(edit battle, "Gamble", "Imp") == use(edit untouched, "Gamble", "Imp")
}

test "a creature can only use its own abilities, and those have to be defined" {
  creatures: List<Creature> = [hero("Ann"), Creature { ..monster("Imp"), abilities: ["Bite"] }]
  expect Battle(Setup { creatures }) fails :undefined("ability", "Bite")
  var battle = Battle(Setup { creatures, abilities: [Ability { name: "Bite" }] })
  expect use(edit battle, "Bite", "Imp") fails :unknown_ability
}
