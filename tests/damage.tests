// Kinds of damage, and the modifiers to damage dealt and taken.

import ../src/action { Action }
import ../src/dice { Dice, Luck }
import ../src/rules { Ability, Charm, Creature, DamageChange, Modifier, Reaction, Step }
import ./helpers {
  ann_uses, apply, arena, damage, deal, fighter, heal, hero, monster, outcome, pass, put_on, story,
  use,
}

fn to_all(percent: DamageChange) -> Modifier { Modifier { percent } }
fn to_fire(percent: DamageChange) -> Modifier { Modifier { percent, damage_kind: "fire" } }

fn pair(dealt: List<Modifier> = [], taken: List<Modifier> = []) -> List<Creature> {
  [
    Creature { ..hero("Ann"), damage_dealt: dealt },
    Creature { ..monster("Imp"), damage_taken: taken },
  ]
}

test "wounds and absorptions name their kind, if any" {
  var battle = arena([damage(1), deal(5, "fire"), damage(1)])
  put_on(edit battle, "Imp", ["Ward"])
  expect ann_uses(edit battle) == """
    Imp's Ward absorbs 1 damage.
    Imp's Ward absorbs 3 fire damage.
    Imp's Ward is used up.
    Imp loses 2 health to fire, and has 98.
    Imp loses 1 health, and has 97.
    """
}

test "each side's matching modifiers add up, and every stack counts" {
  punch = Ability { name: "Punch", steps: [damage(11)] }
  var battle = arena([deal(11, "fire")], pair(taken: [to_fire(-50)]), [punch])
  put_on(edit battle, "Ann", ["Rage", "Rage"])
  put_on(edit battle, "Imp", ["Oil"])
  expect story(use(edit battle, "Try", "Imp")) == """
    0 Ann's turn begins.
    1 Ann uses Try on Imp. [0]
    2 Imp faces 13 fire damage: a roll of 11, dealt at 150% and taken at 80%. [1]
    3 Imp loses 13 health to fire, and has 87. [1]
    4 Ann's turn ends. [0]
    """
  expect ann_uses(edit battle, "Punch") == """
    Imp faces 16 damage: a roll of 11, dealt at 150% and taken at 100%.
    Imp loses 16 health, and has 71.
    """
}

test "each percentage stops at 1,000" {
  var battle = arena([damage(4_294_967_295)], pair([to_all(1000)], [to_all(1000)]))
  expect ann_uses(edit battle) == """
    Imp faces 429496729500 damage: a roll of 4294967295, dealt at 1000% and taken at 1000%.
    Imp loses 100 health, and has 0.
    Imp is defeated.
    """
}

test "a percentage stops at 0, once all of its modifiers are added up" {
  taken: List<Modifier> = [to_all(-100), to_all(-100), to_fire(150)]
  var battle = arena([damage(10), deal(10, "fire")], pair(taken: taken))
  expect ann_uses(edit battle) == """
    Imp faces 0 damage: a roll of 10, dealt at 100% and taken at 0%.
    Imp is unaffected.
    Imp faces 5 fire damage: a roll of 10, dealt at 100% and taken at 50%.
    Imp loses 5 health to fire, and has 95.
    """
}

test "the account gives the percentages unless both are 100, and only for damage" {
  creatures = pair([to_all(-50), to_fire(50)], [to_all(100), to_fire(-100)])
  var battle = arena([damage(3), deal(3, "fire"), heal(2)], creatures)
  expect ann_uses(edit battle) == """
    Imp faces 3 damage: a roll of 3, dealt at 50% and taken at 200%.
    Imp loses 3 health, and has 97.
    Imp loses 3 health to fire, and has 94.
    Imp regains 2 health, and has 96.
    """
}

test "a sleeper's modifiers hold, and shields absorb what they leave" {
  var battle = arena([deal(8, "fire")], pair(taken: [to_fire(-50)]), [
    Ability { name: "Singe", steps: [deal(1, "fire")] },
  ])
  put_on(edit battle, "Imp", ["Ward", "Sleep"])
  expect ann_uses(edit battle, "Singe") == """
    Imp faces 0 fire damage: a roll of 1, dealt at 100% and taken at 50%.
    Imp is unaffected.
    """
  expect ann_uses(edit battle) == """
    Imp faces 4 fire damage: a roll of 8, dealt at 100% and taken at 50%.
    Imp's Ward absorbs 4 fire damage.
    Imp's Ward is used up.
    """
  expect fighter(battle, "Imp").is_asleep()
  expect ann_uses(edit battle) == """
    Imp faces 4 fire damage: a roll of 8, dealt at 100% and taken at 50%.
    Imp loses 4 health to fire, and has 96.
    Imp's Sleep breaks.
    """
}

test "a recipient's charm counts for the blow that ends it, and not for the next" {
  brittle = Charm { name: "Brittle", turns: 9, breaks_on_damage: true, damage_taken: [to_all(100)] }
  var battle = arena([damage(5), damage(5)], charms: [brittle])
  put_on(edit battle, "Imp", ["Brittle"])
  expect ann_uses(edit battle) == """
    Imp faces 10 damage: a roll of 5, dealt at 100% and taken at 200%.
    Imp loses 10 health, and has 90.
    Imp's Brittle breaks.
    Imp loses 5 health, and has 85.
    """
}

test "a resistance can cost health over two steps, by sparing a charm that would have broken" {
  brittle = Charm { name: "Brittle", turns: 9, breaks_on_damage: true, damage_taken: [to_all(50)] }
  steps: List<Step> = [apply("Brittle"), deal(1, "fire"), damage(50)]
  var plain = arena(steps, charms: [brittle])
  ann_uses(edit plain)
  expect fighter(plain, "Imp").health == 49

  var resistant = arena(steps, pair(taken: [to_fire(-60)]), charms: [brittle])
  expect ann_uses(edit resistant) == """
    Imp gains Brittle for 9 turns.
    Imp faces 0 fire damage: a roll of 1, dealt at 100% and taken at 90%.
    Imp is unaffected.
    Imp faces 75 damage: a roll of 50, dealt at 100% and taken at 150%.
    Imp loses 75 health, and has 25.
    Imp's Brittle breaks.
    """
}

test "a user's charm counts for the whole blow that ends it, except on the user" {
  focus = Charm { name: "Focus", turns: 9, breaks_on_damage: true, damage_dealt: [to_all(100)] }
  var battle =
    arena([damage(5, :allies)], [hero("Ann"), hero("Bob"), monster("Imp")], charms: [focus])
  put_on(edit battle, "Ann", ["Focus"])
  expect ann_uses(edit battle) == """
    Ann loses 5 health, and has 95.
    Ann's Focus breaks.
    Bob faces 10 damage: a roll of 5, dealt at 200% and taken at 100%.
    Bob loses 10 health, and has 90.
    """
}

test "a rage doesn't strengthen its bearer's poison, but a resistance weakens it" {
  ann = Creature { ..hero("Ann"), damage_taken: [Modifier { percent: -25, damage_kind: "venom" }] }
  var battle = arena([], [ann, monster("Imp")])
  put_on(edit battle, "Ann", ["Rage", "Rage", "Poison"])
  use(edit battle, "Poison", "Ann")
  expect story(pass(edit battle)) == """
    0 Ann's turn begins.
    1 Ann passes. [0]
    2 Ann's turn ends. [0]
    3 Ann's Poison (x2) fires. [2]
    4 Ann faces 3 venom damage: a roll of 4, dealt at 100% and taken at 75%. [3]
    5 Ann loses 3 health to venom, and has 97. [3]
    6 Ann faces 3 venom damage: a roll of 4, dealt at 100% and taken at 75%. [3]
    7 Ann loses 3 health to venom, and has 94. [3]
    """
}

test "a reaction has its owner's modifiers, less those that faded at its defeat" {
  burst = Reaction { name: "Burst", trigger: :defeated, steps: [damage(4, :enemies)] }
  imp = Creature { ..monster("Imp"), reactions: ["Counter", "Burst"], damage_dealt: [to_all(75)] }
  var battle = arena([damage(1), damage(99)], [hero("Ann"), imp], reactions: [burst])
  put_on(edit battle, "Imp", ["Rage"])
  expect ann_uses(edit battle).lines().filter(line => line.starts_with("Ann faces")) == [
    "Ann faces 2 damage: a roll of 1, dealt at 200% and taken at 100%.",
    "Ann faces 7 damage: a roll of 4, dealt at 175% and taken at 100%.",
  ]
}

test "a preview modifies the roll that its luck gives" {
  (luck, roll) = each((Luck.low, 2), (Luck.average, 7), (Luck.high, 12))
  battle = arena([Step { effect: :damage(Dice { count: 2, sides: 6 }) }], pair([to_all(100)]))
  expect outcome(battle.preview(Action { actor: "Ann", ability: "Try", target: "Imp" }, luck))
    == """
      Imp faces {2 * roll} damage: a roll of {roll}, dealt at 200% and taken at 100%.
      Imp loses {2 * roll} health, and has {100 - 2 * roll}.
      """
}
