import ../src/rules { Ability, Charm, Creature, Reaction, Recipient, Relation, Setup }
import ./helpers {
  ann_uses, apply, arena, damage, fighter, firings, heal, healths, hero, monster, pass, pass_turns,
  put_on, start, story, use,
}

test "counters answer each other once, and finish before the next step" {
  creatures: List<Creature> = [hero("Ann", ["Riposte"]), monster("Imp", ["Riposte"])]
  var battle = arena([damage(1), damage(2)], creatures)
  expect story(use(edit battle, "Try", "Imp")) == """
    0 Ann's turn begins.
    1 Ann uses Try on Imp. [0]
    2 Imp loses 1 health, and has 99. [1]
    3 Imp's Riposte fires. [2]
    4 Ann loses 5 health, and has 95. [3]
    5 Ann's Riposte fires. [4]
    6 Imp loses 5 health, and has 94. [5]
    7 Imp loses 2 health, and has 92. [1]
    8 Ann's turn ends. [0]
    """
  expect firings(use(edit battle, "Try", "Ann")) == ["Ann's Riposte fires.", "Imp's Riposte fires."]
}

test "a step lands on everyone first, and then reactions go by the roster, depth first" {
  var battle = arena(
    [damage(3, :enemies)],
    [hero("Ann", ["Mend"]), monster("Imp", ["Riposte"]), monster("Orc", ["Mend", "Riposte"])],
    reactions: [Reaction { name: "Mend", trigger: :hurt, subject: :ally, steps: [heal(1)] }],
  )
  expect story(use(edit battle, "Try", "Imp")) == """
    0 Ann's turn begins.
    1 Ann uses Try on Imp. [0]
    2 Imp loses 3 health, and has 97. [1]
    3 Orc loses 3 health, and has 97. [1]
    4 Imp's Riposte fires. [2]
    5 Ann loses 5 health, and has 95. [4]
    6 Ann's Mend fires. [5]
    7 Ann regains 1 health, and has 96. [6]
    8 Orc's Mend fires. [2]
    9 Imp regains 1 health, and has 98. [8]
    10 Orc's Riposte fires. [3]
    11 Ann loses 5 health, and has 91. [10]
    12 Ann's turn ends. [0]
    """
}

test "a poison of three turns hurts three times, whoever's turn it came in" {
  victim = each("Ann", "Imp")
  poison = Charm { name: "Poison", turns: 3, max_stacks: 2, reactions: ["Poison"] }
  var battle = arena([], charms: [poison])
  use(edit battle, "Poison", victim)
  pass_turns(edit battle, 12)
  expect fighter(battle, victim).health == 100 - 3 * 4
}

test "a reaction from two stacks fires once, with its steps twice" {
  var battle = arena([], [hero("Ann"), hero("Bo"), monster("Imp")])
  for _ in 0..2 { use(edit battle, "Poison", "Imp") }
  expect firings(pass(edit battle)) == ["Imp's Poison (x2) fires."]
  expect fighter(battle, "Imp").health == 100 - 2 * 4
}

test "a charm that renews itself can't keep a chain going" {
  var battle = start(Setup {
    creatures: [hero("Ann"), monster("Imp")],
    charms: [Charm { name: "Echo", turns: 3, reactions: ["Again"] }],
    abilities: [Ability { name: "Shout", steps: [apply("Echo"), apply("Echo"), apply("Echo")] }],
    reactions: [Reaction { name: "Again", trigger: :charmed, steps: [apply("Echo")] }],
  })

  expect firings(use(edit battle, "Shout", "Imp")) == ["Imp's Again fires."]
}

test "a sleeper doesn't counter the blow that wakes it, but does the next" {
  var battle = arena([damage(1), damage(2)], [hero("Ann"), hero("Bo"), monster("Imp", ["Counter"])])
  use(edit battle, "Sleep", "Imp")
  turn = use(edit battle, "Try", "Imp")
  expect turn.events[5].change is :reacted(_) and turn.events[5].cause == 4
}

const bomb = Charm { name: "Bomb", turns: 9, reactions: ["Burst"] }

test "the defeated only react to their own defeat, even by a charm that it ends" {
  creatures: List<Creature> = [hero("Ann"), hero("Bo"), monster("Imp", ["Counter"])]
  var battle = arena([damage(999)], creatures, charms: [bomb])
  use(edit battle, "Bomb", "Imp")
  expect firings(use(edit battle, "Try", "Imp")) == ["Imp's Burst fires."]
  expect healths(battle) == [93, 93, 0]
}

test "a counter that defeats the attacker stops the rest of its ability" {
  creatures: List<Creature> = [hero("Ann", health: 4), monster("Imp", ["Riposte"])]
  var battle = arena([damage(1), damage(2)], creatures)
  ann_uses(edit battle)
  expect battle.winner() == "monsters" and fighter(battle, "Imp").health == 99
}

test "a reaction only answers the subjects and instigators that it names" {
  cases: List<(Relation, Text, Text)> = [
    (:itself, "Imp", "Ann"),
    (:ally, "Imp Orc", "Ann Bo"),
    (:other_ally, "Orc", "Bo"),
    (:enemy, "Ann Bo", "Imp Orc"),
    (:anyone, "Ann Bo Imp Orc", "Ann Bo Imp Orc"),
  ]

  (relation, by_subject, by_instigator) = cases[each(0..5)]
  (subject, instigator, expected) =
    each((relation, Relation.anyone, by_subject), (Relation.anyone, relation, by_instigator))
  var battle = start(Setup {
    creatures: [hero("Ann"), hero("Bo"), monster("Imp"), monster("Orc")].map(one => Creature {
      ..one,
      reactions: ["Note"],
    }),
    abilities: [Ability { name: "Hit", steps: [damage(1)] }],
    reactions: [Reaction { name: "Note", trigger: :hurt, subject, instigator }],
  })

  fired = use(edit battle, "Hit", "Imp").events.filter(event => event.change is :reacted(_))
  expect fired.map(event => event.creature).join(" ") == expected
}

test "a counter answers its owner's own poison, unless it only answers enemies" {
  anyone = Reaction { name: "Riposte", trigger: :hurt, target: :instigator, steps: [damage(5)] }
  (riposte, health) = each((Reaction { ..anyone, instigator: :enemy }, 96), (anyone, 91))
  var battle =
    arena([apply("Poison")], [hero("Ann"), monster("Imp", ["Riposte"])], reactions: [riposte])
  ann_uses(edit battle)
  expect firings(pass(edit battle)).has("Imp's Riposte fires.") == (riposte == anyone)
  expect fighter(battle, "Imp").health == health
}

test "sleep stops an innate reaction to the sleeper's own defeat, but not a charm's" {
  is_innate = each(true, false)
  imp = monster("Imp", if is_innate { ["Burst"] } else { [] }, health: 5)
  var battle = arena([apply("Sleep"), damage(5)], [hero("Ann"), imp], charms: [bomb])
  if not is_innate { put_on(edit battle, "Imp", ["Bomb"]) }
  fired = firings(use(edit battle, "Try", "Imp")).join(" ")
  expect (fired, fighter(battle, "Ann").health)
    == if is_innate { ("", 100) } else { ("Imp's Burst fires.", 93) }
}

test "healing that changes nothing sets nothing off" {
  var battle = arena(
    [heal(3), damage(10), heal(3), heal(3)],
    [hero("Ann"), monster("Imp", ["Thanks"])],
    reactions: [Reaction { name: "Thanks", trigger: :healed, steps: [heal(1)] }],
  )
  expect story(use(edit battle, "Try", "Imp")) == """
    0 Ann's turn begins.
    1 Ann uses Try on Imp. [0]
    2 Imp is unaffected. [1]
    3 Imp loses 10 health, and has 90. [1]
    4 Imp regains 3 health, and has 93. [1]
    5 Imp's Thanks fires. [4]
    6 Imp regains 1 health, and has 94. [5]
    7 Imp regains 3 health, and has 97. [1]
    8 Ann's turn ends. [0]
    """
}

test "a reaction to its owner's defeat can't heal its owner" {
  (to, last_line) = each((Recipient.target, ""), (Recipient.user, "\nImp's Rally fires."))
  var battle = arena([damage(5)], [hero("Ann"), monster("Imp", ["Rally"], health: 5)], reactions: [
    Reaction { name: "Rally", trigger: :defeated, steps: [heal(10, to)] },
  ])
  expect ann_uses(edit battle) == "Imp loses 5 health, and has 0.\nImp is defeated.{last_line}"
  expect battle.winner() == "heroes" and fighter(battle, "Imp").health == 0
}

test "a charm that spreads stays within its limit on stacks, so its turns stay short" {
  var battle = arena(
    [apply("Plague")],
    [hero("Ann"), monster("Imp"), monster("Imp 2"), monster("Imp 3"), monster("Imp 4")],
    charms: [Charm { name: "Plague", turns: 3, max_stacks: 3, reactions: ["Spread"] }],
    reactions: [
      Reaction { name: "Spread", trigger: :turn_ended, steps: [apply("Plague", :allies)] },
    ],
  )
  var longest = use(edit battle, "Try", "Imp").events.size
  while battle.turns_played < 100 { longest = max(longest, pass(edit battle).events.size) }
  expect longest == 28
  expect battle.fighters.map(one => one.stacks.size) == [0, 3, 3, 3, 3]
}
