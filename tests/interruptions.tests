import ../src/battle { Battle }
import ../src/rules { Ability, Charm, Name, Reaction, Setup, Step }
import ./helpers { apply, damage, fighter, hero, monster, pass, pass_turns, start, story, use }

fn skirmish() -> Battle {
  start(Setup {
    creatures: [
      hero("Ann", health: 20),
      hero("Bo", health: 20),
      monster("Imp", health: 20),
      monster("Orc", health: 20),
    ],
    charms: [Charm { name: "Sleep", turns: 1, sleeps: true }],
    abilities: [
      Ability { name: "Meteor", cost: 4, windup: 2, steps: [damage(9), damage(1, :user)] },
      Ability { name: "Kick", steps: [Step { effect: :interrupt }] },
      Ability { name: "Hit", steps: [damage(1)] },
      Ability { name: "Slay", steps: [damage(99)] },
    ],
  })
}

test "a slow ability is paid for first, takes up its user's turns, and then lands" {
  var battle = skirmish()
  expect story(use(edit battle, "Meteor", "Imp")) == """
    0 Ann's turn begins.
    1 Ann begins casting Meteor on Imp. [0]
    2 Ann spends 4 mana, and has 6. [1]
    3 Ann's turn ends. [0]
    """
  pass(edit battle)
  use(edit battle, "Hit", "Ann")
  pass(edit battle)
  expect use(edit battle, "Hit", "Imp") fails :casting
  expect pass(edit battle).events[1].sentence() == "Ann keeps casting Meteor."
  pass_turns(edit battle, 3)
  expect story(pass(edit battle)) == """
    0 Ann's turn begins.
    1 Ann uses Meteor on Imp. [0]
    2 Imp loses 9 health, and has 11. [1]
    3 Ann loses 1 health, and has 18. [1]
    4 Ann's turn ends. [0]
    """
  expect fighter(battle, "Ann").cast is none
}

test "a kick, sleep and defeat each interrupt a cast, whose cost stays spent" {
  (ability, cause) = each(("Kick", 1), ("Sleep", 2), ("Slay", 3))
  var battle = skirmish()
  use(edit battle, "Meteor", "Imp")
  pass(edit battle)
  event = use(edit battle, ability, "Ann").events[cause + 1]
  expect event.sentence() == "Ann's Meteor is interrupted." and event.cause == cause
  pass_turns(edit battle, 12)
  expect fighter(battle, "Imp").health == 20 and fighter(battle, "Ann").mana == 6
}

test "a kick does nothing to a creature that isn't casting" {
  var battle = skirmish()
  expect use(edit battle, "Kick", "Imp").events[2].change is :unaffected
}

test "an ability whose target has been defeated fizzles" {
  var battle = skirmish()
  use(edit battle, "Meteor", "Imp")
  use(edit battle, "Slay", "Imp")
  pass_turns(edit battle, 4)
  expect pass(edit battle).events[2].change is :fizzled(_)
  expect fighter(battle, "Ann").health == 20 and fighter(battle, "Ann").cast is none
}

fn duel_against(reaction: Name) -> Battle {
  interrupt = Step { effect: :interrupt }
  start(Setup {
    creatures: [hero("Ann", health: 20), monster("Imp", [reaction], health: 20)],
    charms: [Charm { name: "Ward", turns: 1, shield: 3 }],
    abilities: [
      Ability { name: "Hit", cost: 1, steps: [damage(5)] },
      Ability { name: "Quake", aim: :nobody, steps: [damage(5, :enemies)] },
      Ability { name: "Meteor", windup: 1, steps: [damage(5)] },
      Ability { name: "Combo", steps: [damage(1), damage(1)] },
    ],
    reactions: [
      Reaction { name: "Parry", trigger: :targeted, target: :instigator, steps: [interrupt] },
      Reaction { name: "Brace", trigger: :targeted, steps: [apply("Ward")] },
      Reaction { name: "Too Late", trigger: :hurt, target: :instigator, steps: [interrupt] },
    ],
  })
}

test "a reaction to being targeted can stop the ability" {
  var battle = duel_against("Parry")
  expect story(use(edit battle, "Hit", "Imp")) == """
    0 Ann's turn begins.
    1 Ann uses Hit on Imp. [0]
    2 Ann spends 1 mana, and has 9. [1]
    3 Imp's Parry fires. [1]
    4 Ann's Hit is interrupted. [3]
    5 Ann's turn ends. [0]
    """
}

test "a creature is targeted by an area, and by a slow ability only as it lands" {
  var battle = duel_against("Brace")
  use(edit battle, "Quake")
  expect fighter(battle, "Imp").health == 18
  pass(edit battle)
  use(edit battle, "Meteor", "Imp")
  expect fighter(battle, "Imp").stacks.is_empty()
  pass_turns(edit battle, 2)
  expect fighter(battle, "Imp").health == 16
}

test "a creature isn't targeted by an ability that doesn't reach it" {
  var battle = duel_against("Parry")
  use(edit battle, "Ward", "Ann")
  expect fighter(battle, "Ann").stacks.size == 1
}

test "an ability that has begun to land can't be interrupted" {
  var battle = duel_against("Too Late")
  use(edit battle, "Combo", "Imp")
  expect fighter(battle, "Imp").health == 18
}
