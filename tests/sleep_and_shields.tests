import ../src/battle { Battle }
import ../src/rules { Ability, Charm, Setup }
import ./helpers { apply, damage, fighter, hero, monster, pass, start, story, use }

fn duel() -> Battle {
  start(Setup {
    creatures: [hero("Ann", health: 20), monster("Imp", health: 20)],
    charms: [
      Charm { name: "Sleep", turns: 3, sleeps: true, breaks_on_damage: true },
      Charm { name: "Stone", turns: 3, sleeps: true },
      Charm { name: "Ward", turns: 3, max_stacks: 2, shield: 4 },
    ],
    abilities: [
      Ability { name: "Hit", steps: [damage(5)] },
      Ability { name: "Tap", steps: [damage(2)] },
      Ability { name: "Cocoon", steps: [apply("Ward"), apply("Sleep"), apply("Ward")] },
    ],
  })
}

test "a sleep of three turns costs exactly three, even if its caster is its bearer" {
  var battle = duel(), slept = 0
  use(edit battle, "Sleep", each("Ann", "Imp"))
  for _ in 0..12 {
    slept += pass(edit battle).events.count(event => event.change is :slept)
  }

  expect slept == 3
}

test "a sleeper can only pass" {
  var battle = duel()
  use(edit battle, "Sleep", "Imp")
  expect use(edit battle, "Hit", "Ann") fails :asleep
  expect pass(edit battle).events[1].sentence() == "Imp sleeps."
}

test "damage only wakes a sleeper whose charm says so" {
  (charm, wakes) = each(("Sleep", true), ("Stone", false))
  var battle = duel()
  use(edit battle, charm, "Imp")
  pass(edit battle)
  use(edit battle, "Tap", "Imp")
  expect fighter(battle, "Imp").is_asleep() != wakes
}

test "shields absorb oldest first, and only what gets through them wakes a sleeper" {
  var battle = duel()
  use(edit battle, "Cocoon", "Imp")
  pass(edit battle)
  expect story(use(edit battle, "Hit", "Imp")) == """
    0 Ann's turn begins.
    1 Ann uses Hit on Imp. [0]
    2 Imp's Ward absorbs 4 damage. [1]
    3 Imp's Ward is used up. [2]
    4 Imp's Ward absorbs 1 damage. [1]
    5 Ann's turn ends. [0]
    """
  pass(edit battle)
  expect story(use(edit battle, "Hit", "Imp")) == """
    0 Ann's turn begins.
    1 Ann uses Hit on Imp. [0]
    2 Imp's Ward absorbs 3 damage. [1]
    3 Imp's Ward is used up. [2]
    4 Imp loses 2 health, and has 18. [1]
    5 Imp's Sleep breaks. [4]
    6 Ann's turn ends. [0]
    """
}
