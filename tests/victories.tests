// When a battle is over, who has won, and what still happens in its last turn.

import ../src/action { Action }
import ../src/battle { Battle }
import ../src/rules { Charm, Creature, Name, Reaction, Setup }
import ./helpers {
  ann_uses, apply, arena, damage, fighter, firings, heal, healths, hero, monster, next_name, pass,
  start, story, use,
}

const trio: List<Creature> = [hero("Ann"), monster("Imp"), monster("Orc")]

test "the last team standing wins, and a defeated user's other steps are dropped" {
  var battle = arena([damage(999, :user), damage(1)], trio)
  expect battle.winner() is none
  ann_uses(edit battle)
  expect battle.winner() == "monsters" and fighter(battle, "Imp").health == 100
  expect battle.play(Action { actor: "Imp" }) fails :battle_over
}

test "a battle of three teams goes on until only one is left" {
  imp = monster("Imp", health: 10)
  wolf = Creature { ..monster("Wolf"), team: "wolves", health: 15 }
  var battle = arena([damage(10, :enemies)], [hero("Ann"), imp, wolf])
  ann_uses(edit battle, target: "Wolf")
  expect healths(battle) == [100, 0, 5]
  expect battle.winner() is none and next_name(battle) == "Wolf"
  ann_uses(edit battle, target: "Wolf")
  expect battle.winner() == "heroes"
}

test "it's a draw if nobody is left" {
  var battle = arena([damage(999, :enemies), damage(999, :user)], trio)
  ann_uses(edit battle)
  expect battle.next() is none and battle.winner() is none
}

test "poison doesn't act once its bearer has won" {
  var battle = arena([damage(999)])
  use(edit battle, "Poison", "Imp")
  expect firings(use(edit battle, "Try", "Ann")).is_empty()
}

// Imp has left Ann with 2 health, an aura that can defeat it and then a poison. It's her turn.
fn last_stand(imp: List<Name> = []) -> Battle {
  var battle = arena(
    [damage(98), apply("Aura"), apply("Poison")],
    [monster("Imp", imp, health: 5), hero("Ann")],
    charms: [Charm { name: "Aura", turns: 9, reactions: ["Aura"] }],
    reactions: [Reaction { name: "Aura", trigger: :turn_ended, steps: [damage(5, :enemies)] }],
  )

  use(edit battle, "Try", "Ann")
  battle
}

test "poison doesn't hurt a creature whose aura has just won the battle" {
  var battle = last_stand()
  expect firings(pass(edit battle)) == ["Ann's Aura fires."]
  expect battle.winner() == "heroes" and fighter(battle, "Ann").health == 2
}

test "a burst that the winning aura sets off can still make it a draw" {
  var battle = last_stand(imp: ["Burst"])
  expect firings(pass(edit battle)) == ["Ann's Aura fires.", "Imp's Burst fires."]
  expect battle.next() is none and battle.winner() is none
}

test "a winning aura finishes and wears off, and its ally's reaction doesn't fire" {
  var battle = start(Setup {
    creatures: [monster("Imp", health: 20), hero("Ann", health: 20), hero("Bo", ["Cheer"])],
    charms: [Charm { name: "Aura", turns: 1, reactions: ["Blaze"] }],
    reactions: [
      Reaction { name: "Blaze", trigger: :turn_ended, steps: [damage(99, :enemies), damage(1)] },
      Reaction { name: "Cheer", trigger: :turn_ended, subject: :ally, steps: [heal(1)] },
    ],
  })

  use(edit battle, "Aura", "Ann")
  expect story(pass(edit battle)) == """
    0 Ann's turn begins.
    1 Ann passes. [0]
    2 Ann's turn ends. [0]
    3 Ann's Blaze fires. [2]
    4 Imp loses 20 health, and has 0. [3]
    5 Imp is defeated. [4]
    6 Ann loses 1 health, and has 19. [3]
    7 Ann's Aura wears off. [2]
    """
}
