import ../src/action { Action }
import ../src/battle { Battle }
import ../src/dice { Dice, Luck }
import ../src/report
import ../src/rules { Ability, Amount, Charm, Creature, DamageChange, Modifier, Name, Step }
import ./helpers {
  ann_uses, apply, arena, damage, fighter, hero, monster, outcome, pass, put_on, rider, story,
}

fn aegis(shield: Amount = 20, threshold: Amount = 10) -> Charm {
  Charm { name: "Aegis", turns: 9, max_stacks: 2, shield, threshold }
}

// Imp has gained those charms, and Ann can deal any amount up to 30 or try those steps.
fn guarded(
  borne: List<Name> = ["Aegis"],
  steps: List<Step> = [],
  ann: Creature = hero("Ann"),
  imp: Creature = monster("Imp"),
  shield: Charm = aegis(),
) -> Battle {
  blows = List.filled_by(31, n => Ability { name: "Deal {n}", steps: [damage(u32(n))] })
  var battle = arena(
    steps,
    [ann, imp],
    blows + [Ability { name: "Plague", steps: List.filled(3, apply("Blight")) }],
    [shield, Charm { name: "Blight", turns: 9, max_stacks: 3, reactions: ["Poison"] }],
  )
  put_on(edit battle, "Imp", borne)
  battle
}

// Returns Imp's health, and what's left of each of its shields.
fn imp_has(battle: Battle) -> (Int, List<Int>) {
  imp = report.of_battle(battle).creatures[1]
  (imp.health, imp.charms.map(stack => Int(stack.shield)).filter(shield => shield > 0))
}

fn imp_taking(percent: DamageChange) -> Creature {
  Creature { ..monster("Imp"), damage_taken: [Modifier { percent }] }
}

test "a shield absorbs a blow that reaches its threshold, and lets a lighter one by" {
  var battle = guarded()
  expect ann_uses(edit battle, "Deal 9") == "Imp loses 9 health, and has 91."
  expect imp_has(battle) == (91, [20])
  expect ann_uses(edit battle, "Deal 10") == "Imp's Aegis absorbs 10 damage."
  expect imp_has(battle) == (91, [10])
  expect ann_uses(edit battle, "Deal 15") == """
    Imp's Aegis absorbs 10 damage.
    Imp's Aegis is used up.
    Imp loses 5 health, and has 86.
    """
}

test "a newer shield absorbs a blow that passes an older one by" {
  var battle = guarded(["Aegis", "Ward"])
  expect ann_uses(edit battle, "Deal 6") == """
    Imp's Ward absorbs 4 damage.
    Imp's Ward is used up.
    Imp loses 2 health, and has 98.
    """
  expect imp_has(battle) == (98, [20])
}

test "a blow is judged before any shield absorbs part of it" {
  var battle = guarded(["Ward", "Aegis"])
  expect ann_uses(edit battle, "Deal 12") == """
    Imp's Ward absorbs 4 damage.
    Imp's Ward is used up.
    Imp's Aegis absorbs 8 damage.
    """
  expect imp_has(battle) == (100, [12])
}

test "the blows of one ability, or of one stacked reaction, aren't added together" {
  var battle = guarded(steps: [damage(6), damage(6)])
  ann_uses(edit battle)
  expect imp_has(battle) == (88, [20])
  ann_uses(edit battle, "Plague")
  expect story(pass(edit battle)) == """
    0 Imp's turn begins.
    1 Imp passes. [0]
    2 Imp's turn ends. [0]
    3 Imp's Poison (x3) fires. [2]
    4 Imp loses 4 health to venom, and has 84. [3]
    5 Imp loses 4 health to venom, and has 80. [3]
    6 Imp loses 4 health to venom, and has 76. [3]
    """
  expect imp_has(battle) == (76, [20])
}

test "a reaction's blow can reach a threshold" {
  var battle = guarded(["Aegis", "Poison"], shield: aegis(threshold: 4))
  expect pass(edit battle).events[0].creature == "Ann"
  expect pass(edit battle).events.last()?.sentence() == "Imp's Aegis absorbs 4 venom damage."
}

test "the user's modifiers count toward a threshold" {
  var battle = guarded(ann: Creature { ..hero("Ann"), damage_dealt: [Modifier { percent: 50 }] })
  expect ann_uses(edit battle, "Deal 7") == """
    Imp faces 10 damage: a roll of 7, dealt at 150% and taken at 100%.
    Imp's Aegis absorbs 10 damage.
    """
  expect ann_uses(edit battle, "Deal 6") == """
    Imp faces 9 damage: a roll of 6, dealt at 150% and taken at 100%.
    Imp loses 9 health, and has 91.
    """
  expect imp_has(battle) == (91, [10])
}

test "a blow is judged whole, however little health its recipient has left" {
  frail = monster("Imp", health: 5)
  var battle = guarded(imp: frail), other = guarded(imp: frail)
  expect ann_uses(edit battle, "Deal 12") == "Imp's Aegis absorbs 12 damage."
  expect imp_has(battle) == (5, [8])
  expect ann_uses(edit battle, "Deal 10") == """
    Imp's Aegis absorbs 8 damage.
    Imp's Aegis is used up.
    Imp loses 2 health, and has 3.
    """
  expect ann_uses(edit other, "Deal 9") == """
    Imp loses 5 health, and has 0.
    Imp is defeated.
    Imp's Aegis fades.
    """
}

test "a threshold stays the same as its shield is spent, and may be larger than the shield" {
  var battle = guarded()
  ann_uses(edit battle, "Deal 16")
  ann_uses(edit battle, "Deal 9")
  expect imp_has(battle) == (91, [4])
  ann_uses(edit battle, "Deal 10")
  expect imp_has(battle) == (85, [])
}

test "a blow that passes a shield by wakes a sleeper, and carries its riders" {
  poison = rider(apply("Poison"))
  var battle = guarded(["Aegis", "Sleep"], [damage(10), poison, damage(3), poison])
  expect ann_uses(edit battle) == """
    Imp's Aegis absorbs 10 damage.
    Imp loses 3 health, and has 97.
    Imp's Sleep breaks.
    Imp gains Poison for 9 turns.
    """
  expect imp_has(battle) == (97, [10])
}

test "a blow that passes a shield by still breaks it, if its charm breaks on damage" {
  var battle = guarded(shield: Charm { ..aegis(), breaks_on_damage: true })
  expect ann_uses(edit battle, "Deal 9") == "Imp loses 9 health, and has 91.\nImp's Aegis breaks."
}

test "a preview judges the roll that its luck gives" {
  (luck, told) = each(
    (Luck.low, "Imp loses 7 health, and has 93."),
    (Luck.average, "Imp loses 9 health, and has 91."),
    (Luck.high, "Imp's Aegis absorbs 12 damage."),
  )
  battle = guarded(steps: [Step { effect: :damage(Dice { count: 1, sides: 6, plus: 6 }) }])
  expect outcome(battle.preview(Action { actor: "Ann", ability: "Try", target: "Imp" }, luck))
    == told
  expect imp_has(battle) == (100, [20])
}

test "armor doesn't make a blow too light for a shield, nor a weakness heavy enough" {
  var armored = guarded(imp: imp_taking(-10)), weak = guarded(imp: imp_taking(50))
  expect ann_uses(edit armored, "Deal 10") == """
    Imp faces 9 damage: a roll of 10, dealt at 100% and taken at 90%.
    Imp's Aegis absorbs 9 damage.
    """
  expect ann_uses(edit weak, "Deal 7") == """
    Imp faces 10 damage: a roll of 7, dealt at 100% and taken at 150%.
    Imp loses 10 health, and has 90.
    """
}

test "lowering a modifier to damage taken never makes a roll hurt more, whatever the shields" {
  borne: List<Name> = each(["Aegis"], ["Ward", "Aegis", "Aegis"])
  shield = aegis(each(4, 20))
  ability = "Deal {each(1, 7, 9, 10, 12, 20, 30)}"
  var least_health = 0
  for percent in [1000, 100, 50, 12, 1, 0, -1, -10, -50, -55, -75, -100] {
    var battle = guarded(borne, imp: imp_taking(percent), shield: shield)
    ann_uses(edit battle, ability)
    expect fighter(battle, "Imp").health >= least_health
    least_health = fighter(battle, "Imp").health
  }
}

test "no blow passes a threshold of 0 or 1, even if only a weakness makes it do damage" {
  ann = Creature { ..hero("Ann"), damage_dealt: [Modifier { percent: -50 }] }
  var battle = guarded(ann: ann, imp: imp_taking(100), shield: aegis(threshold: each(0, 1)))
  ann_uses(edit battle, "Deal 1")
  expect imp_has(battle) == (100, [19])
}
