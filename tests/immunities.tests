import ../src/dice { Dice }
import ../src/rules { Ability, Charm, Creature, Reaction, Step }
import ./helpers {
  ann_uses, apply, arena, damage, deal, dispel, fighter, hero, missing, monster, outcome, pass,
  put_on, story, use,
}

fn fireproof_imp() -> Creature { Creature { ..monster("Imp"), immune_to_kinds: ["fire"] } }

test "an immunity spends no shield and sets nothing off, whatever the modifiers" {
  imp = Creature { ..fireproof_imp(), reactions: ["Counter"] }
  var battle = arena([deal(10, "fire")], [hero("Ann"), imp])
  put_on(edit battle, "Imp", ["Oil", "Ward"])
  expect ann_uses(edit battle) == "Imp is immune to fire."
  expect fighter(battle, "Imp").stacks[1].shield == 4
}

test "a step can miss the immune, and other damage still hurts them" {
  steps: List<Step> = [missing(deal(1, "fire")), deal(1, "venom"), damage(1)]
  var battle = arena(steps, [hero("Ann"), fireproof_imp()])
  expect ann_uses(edit battle) == """
    It misses Imp.
    Imp loses 1 health to venom, and has 99.
    Imp loses 1 health, and has 98.
    """
}

test "no amount is rolled for the immune" (seed: u64) {
  cut = Step { effect: :damage(Dice { count: 1, sides: 99 }) }
  creatures: List<Creature> = [hero("Ann"), fireproof_imp()]
  var battle = arena([Step { ..cut, damage_kind: "fire" }, cut], creatures, seed: seed)
  var plain = arena([cut], creatures, seed: seed)
  expect ann_uses(edit battle) == "Imp is immune to fire.\n" + ann_uses(edit plain)
}

test "a charm's immunities hold during sleep, and end with it" {
  stone = Charm {
    name: "Stone",
    turns: 1,
    sleeps: true,
    immune_to_kinds: ["fire"],
    immune_to_charms: ["Ward"],
  }

  var battle = arena([deal(1, "fire"), apply("Ward")], charms: [stone])
  put_on(edit battle, "Imp", ["Stone"])
  expect ann_uses(edit battle) == "Imp is immune to fire.\nImp is immune to Ward."
  expect ann_uses(edit battle)
    == "Imp loses 1 health to fire, and has 99.\nImp gains Ward for 9 turns."
}

test "a sleep that meets an immunity stops no cast and sets nothing off" {
  var battle = arena(
    [apply("Sleep")],
    [
      Creature { ..monster("Imp"), immune_to_charms: ["Sleep"], reactions: ["Notice"] },
      hero("Ann"),
    ],
    [Ability { name: "Bolt", windup: 1, steps: [damage(7)] }],
    [Charm { name: "Sleep", turns: 2, sleeps: true }],
    [Reaction { name: "Notice", trigger: :charmed }],
  )
  use(edit battle, "Bolt", "Ann")
  expect ann_uses(edit battle) == "Imp is immune to Sleep."
  expect outcome(pass(edit battle)) == "Ann loses 7 health, and has 93."
}

test "stacks that are already there run their course, unless they're dispelled" {
  antidote = Charm { name: "Antidote", turns: 9, immune_to_charms: ["Poison"] }
  var battle = arena([apply("Poison"), dispel("Poison")], charms: [antidote])
  put_on(edit battle, "Imp", ["Poison", "Antidote"])
  expect fighter(battle, "Imp").health == 96
  expect ann_uses(edit battle) == "Imp is immune to Poison.\nImp's Poison is dispelled."
}

test "a golem that's immune to venom bears a poison that does nothing" {
  var battle = arena([], [hero("Ann"), Creature { ..monster("Golem"), immune_to_kinds: ["venom"] }])
  use(edit battle, "Poison", "Golem")
  expect story(pass(edit battle)).ends_with("Poison fires. [2]\n4 Golem is immune to venom. [3]")
}

test "a charm that gives immunity to itself is neither stacked nor renewed" {
  daze = Charm { name: "Daze", turns: 2, max_stacks: each(1, 2), immune_to_charms: ["Daze"] }
  var battle = arena([apply("Daze")], charms: [daze])
  expect ann_uses(edit battle) == "Imp gains Daze for 2 turns."
  expect ann_uses(edit battle) == "Imp is immune to Daze."
  expect ann_uses(edit battle) == "Imp gains Daze for 2 turns."
}

test "a kind and a charm may share a name, and not their immunities" {
  var battle = arena(
    [apply("fire"), deal(1, "venom")],
    [hero("Ann"), Creature { ..fireproof_imp(), immune_to_charms: ["venom"] }],
    charms: [Charm { name: "fire", turns: 1 }, Charm { name: "venom", turns: 1 }],
  )
  expect ann_uses(edit battle)
    == "Imp gains fire for 1 turn.\nImp loses 1 health to venom, and has 99."
}
