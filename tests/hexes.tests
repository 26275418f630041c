// The Imp wounds Ann and leaves several charms on her, whose reactions then run into each other.

import ../src/battle { Battle }
import ../src/report
import ../src/rules { Ability, Charm, Creature, Name, Reaction, Setup }
import ./helpers {
  apply, damage, dispel, fighter, firings, heal, hero, monster, pass, start, story, use,
}

// Each of these comes from a charm of the same name.
fn charm_reactions() -> List<Reaction> {
  [
    Reaction { name: "Poison", trigger: :turn_ended, steps: [damage(2)] },
    Reaction { name: "Regrowth", trigger: :turn_ended, steps: [heal(3)] },
    Reaction { name: "Purity", trigger: :turn_ended, steps: [dispel("Poison")] },
    Reaction { name: "Aura", trigger: :turn_ended, steps: [damage(5, :enemies)] },
    Reaction { name: "Burst", trigger: :defeated, steps: [damage(5, :enemies)] },
    Reaction { name: "Salve", trigger: :hurt, steps: [dispel("Gash")] },
    Reaction { name: "Gash", trigger: :hurt, steps: [damage(1)] },
    Reaction { name: "Taint", trigger: :turn_ended, steps: [apply("Poison")] },
    Reaction { name: "Relapse", trigger: :turn_ended, steps: [dispel("Poison"), apply("Poison")] },
    Reaction { name: "Stitch", trigger: :hurt, steps: [dispel("Gash"), apply("Gash")] },
    Reaction { name: "Fever", trigger: :turn_ended, steps: [dispel("Fever"), damage(1)] },
  ]
}

// Ann began with 10 health, and it's her turn.
fn hexed(
  charms: List<Name>,
  wound: u32 = 8,
  innate: List<Name> = [],
  imp: Creature = monster("Imp", health: 20),
) -> Battle {
  reactions = charm_reactions()
  var battle = start(Setup {
    creatures: [imp, hero("Ann", innate, health: 10)],
    abilities: [Ability { name: "Hex", steps: [damage(wound)] + charms.map(name => apply(name)) }],
    charms: reactions.map(one => Charm { name: one.name, turns: 9, reactions: [one.name] })
      + [Charm { name: "Blight", turns: 9, reactions: ["Poison"] }],
    reactions,
  })

  use(edit battle, "Hex", "Ann")
  battle
}

test "a poison that's dispelled at the end of a turn doesn't hurt there" {
  var battle = hexed(["Purity", "Poison"])
  expect story(pass(edit battle)) == """
    0 Ann's turn begins.
    1 Ann passes. [0]
    2 Ann's turn ends. [0]
    3 Ann's Purity fires. [2]
    4 Ann's Poison is dispelled. [3]
    """
  expect fighter(battle, "Ann").health == 2
}

test "nor does a charm that's dispelled while it waits to answer a wound" {
  var battle = hexed(["Salve", "Gash", "Poison"], wound: 5)
  expect firings(pass(edit battle)) == ["Ann's Poison fires.", "Ann's Salve fires."]
  expect fighter(battle, "Ann").health == 3
}

test "a dispelled poison doesn't hurt, even if it was just renewed or is put back" {
  charms: List<Name> = each(["Taint", "Purity", "Poison"], ["Relapse", "Poison"])
  var battle = hexed(charms)
  expect not firings(pass(edit battle)).has("Ann's Poison fires.")
  expect fighter(battle, "Ann").health == 2
}

test "a reaction still fires for the charms that weren't dispelled, or if it's innate" {
  var battle = each(
    hexed(["Purity", "Poison", "Blight"], wound: 5),
    hexed(["Poison"], wound: 5, innate: ["Purity", "Poison"]),
  )
  expect firings(pass(edit battle)) == ["Ann's Purity fires.", "Ann's Poison fires."]
  expect fighter(battle, "Ann").health == 3
}

test "a reaction that a dispel stopped isn't used up, and one that has fired finishes" {
  var battle = hexed(["Stitch", "Gash", "Poison", "Fever"], wound: 5)
  expect firings(pass(edit battle))
    == ["Ann's Poison fires.", "Ann's Stitch fires.", "Ann's Fever fires.", "Ann's Gash fires."]
  expect fighter(battle, "Ann").health == 1
}

test "poison doesn't hurt a creature whose aura has just won the battle" {
  var battle = hexed(["Aura", "Poison"], imp: monster("Imp", health: 5))
  expect firings(pass(edit battle)) == ["Ann's Aura fires."]
  expect battle.winner() == "heroes" and fighter(battle, "Ann").health == 2
}

test "a burst that the winning aura sets off can still make it a draw" {
  imp = monster("Imp", ["Burst"], health: 5)
  var battle = hexed(["Aura", "Poison"], imp: imp)
  expect firings(pass(edit battle)) == ["Ann's Aura fires.", "Imp's Burst fires."]
  expect battle.next() is none and battle.winner() is none
}

test "a regeneration that another creature renews still heals before the poison hurts" {
  var battle = hexed(["Regrowth", "Poison", "Regrowth"])
  for health in [3, 4] {
    expect story(pass(edit battle)) == """
      0 Ann's turn begins.
      1 Ann passes. [0]
      2 Ann's turn ends. [0]
      3 Ann's Regrowth fires. [2]
      4 Ann regains 3 health, and has {health + 2}. [3]
      5 Ann's Poison fires. [2]
      6 Ann loses 2 health, and has {health}. [5]
      """
    expect report.of_battle(battle).creatures[1].charms.map(one => "{one.charm} {one.stack}")
      == ["Poison 2", "Regrowth 3"]
    pass(edit battle)
  }
}
