import ../src/dice { Dice }
import ../src/rules { Ability, Charm, Creature, Modifier, Reaction, Recipient, Step }
import ./helpers {
  ann_uses, apply, arena, damage, deal, dispel, fighter, heal, hero, missing, monster, pass, put_on,
  rider, use,
}

test "a rider doesn't follow a step that meets an immunity" {
  imp = Creature { ..monster("Imp"), immune_to_kinds: ["fire"], reactions: ["Counter"] }
  var battle = arena([deal(10, "fire"), rider(apply("Poison"))], [hero("Ann"), imp])
  put_on(edit battle, "Imp", ["Oil", "Ward"])
  expect ann_uses(edit battle) == "Imp is immune to fire."
  expect fighter(battle, "Imp").stacks[1].shield == 4
}

test "a lullaby that leaves its target wary can't keep it asleep" {
  var battle = arena(
    [apply("Sleep"), rider(apply("Wary"))],
    abilities: [Ability { name: "Bolt", windup: 1, steps: [damage(7)] }],
    charms: [
      Charm { name: "Sleep", turns: 2, sleeps: true },
      Charm { name: "Wary", turns: 4, immune_to_charms: ["Sleep"] },
    ],
  )
  for number in 1..=7 {
    expect ann_uses(edit battle)
      == if number is 1 | 5 {
        "Imp gains Sleep for 2 turns.\nImp gains Wary for 4 turns."
      } else {
        "Imp is immune to Sleep."
      }

    turn = if number == 3 { use(edit battle, "Bolt", "Ann") } else { pass(edit battle) }
    expect (turn.events[1].change is :slept) == (number is 1 | 2 | 5 | 6)
    expect fighter(battle, "Ann").health == if number < 4 { 100 } else { 93 }
  }
}

// Ann has 90 health, and uses a plague that begins with that step.
fn plague(first: Step) -> Text {
  var battle = arena(
    [first, rider(apply("Poison", :enemies)), rider(heal(3, :user))],
    [hero("Ann"), monster("Imp"), monster("Orc"), monster("Rat")],
    [Ability { name: "Bleed", steps: [damage(10, :user)] }],
  )
  ann_uses(edit battle, "Bleed")
  put_on(edit battle, "Imp", ["Ward"])
  ann_uses(edit battle) + "\nAnn has {fighter(battle, "Ann").health}."
}

test "riders land where the step took hold, and once on the user" {
  expect plague(deal(4, "venom", :enemies)) == """
    Imp's Ward absorbs 4 venom damage.
    Imp's Ward is used up.
    Orc loses 4 health to venom, and has 96.
    Rat loses 4 health to venom, and has 96.
    Orc gains Poison for 9 turns.
    Rat gains Poison for 9 turns.
    Ann regains 3 health, and has 93.
    Ann has 93.
    """
}

test "no rider lands if the step takes hold on nobody" {
  expect plague(missing(deal(4, "venom", :enemies)))
    == "It misses Imp.\nIt misses Orc.\nIt misses Rat.\nAnn has 90."
}

test "a step that leaves its recipient unaffected doesn't take hold" {
  first = each(
    damage(0),
    deal(1, "fire"),
    heal(1),
    dispel("Ward"),
    Step { effect: :restore_mana(Dice { plus: 1 }) },
    Step { effect: :interrupt },
  )
  imp = Creature { ..monster("Imp"), damage_taken: [Modifier { percent: -1, damage_kind: "fire" }] }
  var battle = arena([first, rider(apply("Oil")), rider(apply("Oil", :user))], [hero("Ann"), imp])
  expect ann_uses(edit battle).ends_with("Imp is unaffected.")
}

test "any step that changes something takes hold, even a renewal or a blow that's partly absorbed" {
  step = each(
    damage(5),
    heal(1),
    apply("Ward"),
    dispel("Ward"),
    Step { effect: :restore_mana(Dice { plus: 1 }) },
    Step { effect: :interrupt },
  )
  var battle = arena(
    [damage(1), apply("Ward"), missing(damage(1)), step, rider(apply("Oil"))],
    [monster("Imp"), hero("Ann")],
    [Ability { name: "Bolt", cost: 1, windup: 1 }],
  )
  use(edit battle, "Bolt", "Ann")
  expect ann_uses(edit battle).ends_with("Imp gains Oil for 9 turns.")
}

test "a rider may miss, and the next still rides on the nearest step that isn't one" {
  var battle = arena([
    damage(1),
    rider(missing(apply("Poison"))),
    rider(apply("Oil")),
    missing(damage(1)),
    rider(apply("Ward")),
  ])
  expect ann_uses(edit battle) == """
    Imp loses 1 health, and has 99.
    It misses Imp.
    Imp gains Oil for 9 turns.
    It misses Imp.
    """
}

test "a step that defeats its target has only its rider to the user land" {
  var battle = arena([damage(100)] + Recipient.all.map(to => rider(apply("Rage", to))))
  expect ann_uses(edit battle)
    == "Imp loses 100 health, and has 0.\nImp is defeated.\nAnn gains Rage for 9 turns."
}

test "a rider that doesn't land rolls no dice" (seed: u64) {
  cut = Step { effect: :damage(Dice { count: 1, sides: 99 }), miss_percent: 10 }
  var battle = arena([heal(1), rider(cut), cut], seed: seed)
  var plain = arena([heal(1), cut], seed: seed)
  expect ann_uses(edit battle) == ann_uses(edit plain)
}

test "reactions fire before a rider, and don't change what took hold" {
  var battle = arena(
    [damage(2), rider(apply("Oil")), rider(apply("Ward", :allies))],
    [hero("Ann"), monster("Imp", ["Mend", "Counter"])],
    reactions: [Reaction { name: "Mend", trigger: :hurt, steps: [heal(2)] }],
  )
  expect ann_uses(edit battle) == """
    Imp loses 2 health, and has 98.
    Imp's Mend fires.
    Imp regains 2 health, and has 100.
    Imp's Counter fires.
    Ann loses 1 health, and has 99.
    Imp gains Oil for 9 turns.
    """
}

test "each round of a reaction's steps is judged apart" {
  steps: List<Step> = [dispel("Ward"), rider(damage(1))]
  var battle = arena(
    [damage(1)],
    charms: [Charm { name: "Spite", turns: 9, max_stacks: 2, reactions: ["Spite"] }],
    reactions: [
      Reaction { name: "Spite", trigger: :hurt, instigator: :enemy, target: :instigator, steps },
    ],
  )
  put_on(edit battle, "Ann", ["Ward"])
  put_on(edit battle, "Imp", ["Spite", "Spite"])
  expect ann_uses(edit battle) == """
    Imp loses 1 health, and has 99.
    Imp's Spite (x2) fires.
    Ann's Ward is dispelled.
    Ann loses 1 health, and has 99.
    Ann is unaffected.
    """
}

test "a creature is targeted even if it's immune, or only a rider would reach it" {
  var battle = arena(
    [deal(1, "fire"), rider(damage(1, :enemies))],
    [
      hero("Ann"),
      Creature { ..monster("Imp"), immune_to_kinds: ["fire"], reactions: ["Flinch"] },
      monster("Orc", ["Flinch"]),
    ],
    reactions: [Reaction { name: "Flinch", trigger: :targeted }],
  )
  expect ann_uses(edit battle) == "Imp's Flinch fires.\nOrc's Flinch fires.\nImp is immune to fire."
}
