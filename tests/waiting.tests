// Which event a reaction answers, and what can become of it while it waits.

import ../src/action { Action }
import ../src/battle { Battle, Turn }
import ../src/dice { Luck }
import ../src/rules { Amount, Charm, Creature, Name, Reaction, Step }
import ./helpers {
  apply, arena, damage, dispel, firings, heal, healths, hero, monster, next_name, pass, rider,
  story, use,
}

fn blast() -> Step { damage(10, :enemies) }

fn when_ally_is_hurt(name: Name, steps: List<Step>) -> Reaction {
  Reaction { name, trigger: :hurt, subject: :other_ally, steps }
}

const mend = when_ally_is_hurt("Mend", [heal(6)])
const avenge = when_ally_is_hurt("Avenge", [damage(1, :enemies)])

// Plays a turn, which each preview has to foresee, since no amount is rolled.
fn play(edit battle: Battle, ability: Str? = none, target: Str? = none) -> ignorable Turn {
  action = Action { actor: next_name(battle), ability, target }
  previews = Luck.all.map(luck => battle.preview(action, luck))
  turn = battle.play(action)
  expect previews.all(preview => preview == turn)
  turn
}

fn try_on_imp(edit battle: Battle) -> ignorable Turn { play(edit battle, "Try", "Imp") }

fn congregation(priest: Name, imp: List<Name> = []) -> List<Creature> {
  [hero("Ann"), monster("Imp", imp, health: 5), monster("Orc"), monster("Priest", [priest])]
}

test "a reaction answers the first of a step's events whose target still stands" {
  var battle = arena([blast()], congregation("Mend"), reactions: [mend])
  expect story(try_on_imp(edit battle)) == """
    0 Ann's turn begins.
    1 Ann uses Try on Imp. [0]
    2 Imp loses 5 health, and has 0. [1]
    3 Imp is defeated. [2]
    4 Orc loses 10 health, and has 90. [1]
    5 Priest loses 10 health, and has 90. [1]
    6 Priest's Mend fires. [4]
    7 Orc regains 6 health, and has 96. [6]
    8 Ann's turn ends. [0]
    """
  expect healths(battle) == [100, 0, 96, 90]
}

test "a reaction that's all for a defeated target is saved for later, whatever its riders" {
  (name, orc) = each(("Mend", 96), ("Bless", 98))
  bless = when_ally_is_hurt("Bless", [heal(6), rider(heal(2, :allies))])
  var battle = arena([damage(10), blast()], congregation(name), reactions: [mend, bless])
  turn = try_on_imp(edit battle)
  expect firings(turn) == ["Priest's {name} fires."]
  expect turn.events[6].change is :reacted(_) and turn.events[6].cause == 4
  expect healths(battle) == [100, 0, orc, 90]
}

test "a reaction with a step for others, or with no steps, still fires for a defeated target" {
  reactions: List<Reaction> = [
    when_ally_is_hurt("Bless", [heal(6), heal(2, :allies)]),
    Reaction { name: "Wail", trigger: :defeated },
  ]

  var battle =
    arena([damage(10), blast()], congregation("Bless", imp: ["Wail"]), reactions: reactions)
  expect story(try_on_imp(edit battle)) == """
    0 Ann's turn begins.
    1 Ann uses Try on Imp. [0]
    2 Imp loses 5 health, and has 0. [1]
    3 Imp is defeated. [2]
    4 Imp's Wail fires. [3]
    5 Priest's Bless fires. [2]
    6 Orc is unaffected. [5]
    7 Priest is unaffected. [5]
    8 Orc loses 10 health, and has 90. [1]
    9 Priest loses 10 health, and has 90. [1]
    10 Ann's turn ends. [0]
    """
}

test "a counter doesn't fire at an attacker that was defeated while it waited" {
  creatures: List<Creature> = [
    hero("Ann", health: 5),
    hero("Bob"),
    monster("Imp", ["Riposte"]),
    monster("Orc", ["Riposte"]),
  ]
  var battle = arena([blast()], creatures)
  expect firings(try_on_imp(edit battle)) == ["Imp's Riposte fires."]
}

test "a reaction to the end of a turn doesn't fire at an actor that was defeated in it" {
  tend = Reaction { name: "Tend", trigger: :turn_ended, subject: :ally, steps: [heal(1)] }
  creatures: List<Creature> = [
    hero("Ann", health: 5),
    hero("Bob", ["Tend"]),
    monster("Imp", ["Riposte"]),
  ]
  var battle = arena([blast()], creatures, reactions: [tend])
  expect firings(try_on_imp(edit battle)) == ["Imp's Riposte fires."]
  expect firings(pass(edit battle)) == ["Bob's Tend fires."]
}

fn feud(ann_health: Amount) -> Battle {
  arena(
    [blast()],
    [
      hero("Ann", health: ann_health),
      hero("Bob", ["Avenge"]),
      monster("Imp", ["Riposte"]),
      monster("Orc", ["Riposte"]),
    ],
    reactions: [avenge],
  )
}

test "a waiting counter answers its own wound, and not a later scratch" {
  var battle = feud(ann_health: 100)
  expect story(try_on_imp(edit battle)) == """
    0 Ann's turn begins.
    1 Ann uses Try on Imp. [0]
    2 Imp loses 10 health, and has 90. [1]
    3 Orc loses 10 health, and has 90. [1]
    4 Imp's Riposte fires. [2]
    5 Ann loses 5 health, and has 95. [4]
    6 Bob's Avenge fires. [5]
    7 Imp loses 1 health, and has 89. [6]
    8 Orc loses 1 health, and has 89. [6]
    9 Orc's Riposte fires. [3]
    10 Ann loses 5 health, and has 90. [9]
    11 Ann's turn ends. [0]
    """
  expect healths(battle) == [90, 100, 89, 89]
}

test "a later scratch sets a waiting counter off afresh if its target has been defeated" {
  var battle = feud(ann_health: 5)
  turn = try_on_imp(edit battle)
  expect turn.events[9].sentence() == "Orc loses 1 health, and has 89."
  expect turn.events[10].sentence() == "Orc's Riposte fires." and turn.events[10].cause == 9
  expect healths(battle) == [0, 95, 89, 89]
}

// Ann's blast leaves Orc's Riposte waiting, and Imp's leads Bob to land these steps on them both.
// Returns the wound that Orc answers.
fn answered_after(meddling: List<Step>, orc: List<Name> = [], gift: List<Step> = []) -> Text? {
  var battle = arena(
    gift + [blast()],
    [hero("Ann"), hero("Bob", ["Meddle"]), monster("Imp", ["Riposte"]), monster("Orc", orc)],
    charms: [Charm { name: "Thorns", turns: 9, reactions: ["Riposte"] }],
    reactions: [when_ally_is_hurt("Meddle", meddling.map(step => Step { ..step, to: :enemies }))],
  )

  events = try_on_imp(edit battle).events
  firing = try events.first_where(event => event.creature == "Orc" and event.change is :reacted(_))
  events[try firing.cause].sentence()
}

const blast_wound = "Orc loses 10 health, and has 90."
const scratch = "Orc loses 1 health, and has 89."

test "a waiting counter is set off afresh if its charm is dispelled and put back, not if renewed" {
  gift: List<Step> = [apply("Thorns", :enemies)]
  expect answered_after([dispel("Thorns"), apply("Thorns"), damage(1)], gift: gift) == scratch
  expect answered_after([apply("Thorns"), damage(1)], gift: gift) == blast_wound
}

test "falling asleep stops an innate reaction that's waiting" {
  var battle = arena([damage(5)], [hero("Ann"), monster("Imp", ["Lull", "Counter"])], reactions: [
    Reaction { name: "Lull", trigger: :hurt, steps: [apply("Sleep", :allies)] },
  ])
  expect firings(use(edit battle, "Try", "Imp")) == ["Imp's Lull fires."]
}

test "a counter whose owner is put to sleep and woken keeps its place" {
  expect answered_after([apply("Sleep")], orc: ["Riposte"]) is none
  expect answered_after([apply("Sleep"), damage(1), damage(2)], orc: ["Riposte"]) == blast_wound

  // The charm could answer the scratch, but once that has landed the counter could fire again.
  meddling: List<Step> = [apply("Sleep"), apply("Thorns"), damage(1)]
  expect answered_after(meddling, orc: ["Riposte"]) == blast_wound
}

test "a creature that's waiting to answer an ally's defeat can answer its own instead" {
  reactions: List<Reaction> = [
    Reaction { name: "Burst", trigger: :defeated, steps: [damage(100, :allies)] },
    Reaction { name: "Wail", trigger: :defeated, subject: :ally },
  ]

  creatures: List<Creature> = [
    hero("Ann"),
    monster("Imp", ["Burst"], health: 5),
    monster("Orc", ["Wail"]),
  ]
  var battle = arena([damage(5)], creatures, reactions: reactions)
  events = try_on_imp(edit battle).events
  expect events[6].sentence() == "Orc is defeated."
  expect events[7].sentence() == "Orc's Wail fires." and events[7].cause == 6
}

// Imp can have each of these by nature, or from a charm of the same name.
const afflictions: List<Reaction> = [
  Reaction { name: "Poison", trigger: :turn_ended, steps: [damage(4)] },
  Reaction { name: "Rest", trigger: :turn_ended, steps: [heal(10)] },
  Reaction { name: "Purity", trigger: :turn_ended, steps: [dispel("Poison")] },
  Reaction { name: "Taint", trigger: :turn_ended, steps: [apply("Poison")] },
  Reaction { name: "Relapse", trigger: :turn_ended, steps: [dispel("Poison"), apply("Poison")] },
  Reaction { name: "Fever", trigger: :turn_ended, steps: [dispel("Fever"), damage(1)] },
  Reaction { name: "Swoon", trigger: :turn_ended, steps: [damage(4), apply("Trance")] },
  Reaction { name: "Fit", trigger: :turn_ended, steps: [damage(4), heal(10)] },
  Reaction { name: "Gash", trigger: :hurt, steps: [damage(1)] },
  Reaction { name: "Salve", trigger: :hurt, steps: [dispel("Gash")] },
  Reaction { name: "Stitch", trigger: :hurt, steps: [dispel("Gash"), apply("Gash")] },
]

// Ann deals Imp 30 and gives it those charms, and then it's Imp's turn.
fn afflicted(charms: List<Name>, innate: List<Name> = []) -> Battle {
  namesakes = afflictions.map(one => Charm { name: one.name, turns: 9, reactions: [one.name] })
  var battle = arena(
    [damage(30)] + charms.map(charm => apply(charm)),
    [hero("Ann"), monster("Imp", innate)],
    charms: namesakes + [
      Charm { name: "Blight", turns: 9, max_stacks: 2, reactions: ["Poison"] },
      Charm { name: "Trance", turns: 9, breaks_on_damage: true, reactions: ["Rest"] },
      Charm { name: "Frenzy", turns: 9, breaks_on_damage: true, reactions: ["Fit"] },
      Charm { name: "Ward", turns: 9, max_stacks: 2, shield: 4, reactions: ["Rest"] },
    ],
    reactions: afflictions,
  )

  try_on_imp(edit battle)
  battle
}

fn health_after_turn(take battle: Battle) -> Int {
  play(edit battle)
  healths(battle)[1]
}

test "a poison that's dispelled at the end of a turn doesn't hurt there" {
  var battle = afflicted(["Purity", "Poison"])
  expect story(play(edit battle)) == """
    0 Imp's turn begins.
    1 Imp passes. [0]
    2 Imp's turn ends. [0]
    3 Imp's Purity fires. [2]
    4 Imp's Poison is dispelled. [3]
    """
  expect healths(battle) == [100, 70]
}

test "a charm that's dispelled while it waits to answer a wound doesn't fire" {
  var battle = afflicted(["Salve", "Gash", "Poison"])
  expect firings(play(edit battle)) == ["Imp's Poison fires.", "Imp's Salve fires."]
  expect healths(battle) == [100, 66]
}

test "a dispelled poison doesn't hurt, even if it was just renewed or is put back" {
  charms: List<Name> = each(["Taint", "Purity", "Poison"], ["Relapse", "Poison"])
  var battle = afflicted(charms)
  expect not firings(play(edit battle)).has("Imp's Poison fires.")
  expect healths(battle) == [100, 70]
}

test "a reaction still fires for the charms that weren't dispelled, or if it's innate" {
  var battle = each(
    afflicted(["Purity", "Poison", "Blight"]),
    afflicted(["Poison"], innate: ["Purity", "Poison"]),
  )
  expect firings(play(edit battle)) == ["Imp's Purity fires.", "Imp's Poison fires."]
  expect healths(battle) == [100, 66]
}

test "a reaction that a dispel stopped isn't used up, and one that has fired finishes" {
  var battle = afflicted(["Stitch", "Gash", "Poison", "Fever"])
  expect firings(play(edit battle))
    == ["Imp's Poison fires.", "Imp's Stitch fires.", "Imp's Fever fires.", "Imp's Gash fires."]
  expect healths(battle) == [100, 64]
}

test "a charm that breaks while its reaction waits doesn't fire" {
  var battle = afflicted(["Poison", "Trance"])
  expect story(play(edit battle)) == """
    0 Imp's turn begins.
    1 Imp passes. [0]
    2 Imp's turn ends. [0]
    3 Imp's Poison fires. [2]
    4 Imp loses 4 health, and has 66. [3]
    5 Imp's Trance breaks. [4]
    """
  expect health_after_turn(afflicted(["Trance", "Poison"])) == 76
}

test "a charm that's used up while its reaction waits doesn't fire" {
  var battle = afflicted(["Poison", "Ward"])
  expect story(play(edit battle)) == """
    0 Imp's turn begins.
    1 Imp passes. [0]
    2 Imp's turn ends. [0]
    3 Imp's Poison fires. [2]
    4 Imp's Ward absorbs 4 damage. [3]
    5 Imp's Ward is used up. [4]
    """
  expect healths(battle) == [100, 70]
}

test "all of a shield's stacks count until the last is used up" {
  expect health_after_turn(afflicted(["Poison", "Ward", "Ward"])) == 90
  expect health_after_turn(afflicted(["Blight", "Blight", "Ward", "Ward"])) == 70
}

test "putting a broken charm back doesn't help, but another source of its reaction does" {
  expect health_after_turn(afflicted(["Trance"], innate: ["Swoon"])) == 66
  expect health_after_turn(afflicted(["Trance"], innate: ["Poison", "Rest"])) == 76
}

test "a reaction that breaks its own charm still finishes" {
  expect health_after_turn(afflicted(["Frenzy"])) == 76
}

test "a charm still reacts to the very step that breaks it or uses it up" {
  thorns = Charm { name: "Thorns", turns: 9, reactions: ["Riposte"] }
  charm = each(Charm { ..thorns, breaks_on_damage: true }, Charm { ..thorns, shield: 4 })
  var battle = arena([apply("Thorns"), damage(10)], charms: [charm])
  turn = try_on_imp(edit battle)
  expect battle.fighters[1].stacks.is_empty() and firings(turn) == ["Imp's Riposte fires."]
  expect healths(battle)[0] == 95
}

test "the later step that breaks a waiting charm can set it off afresh" {
  var battle = arena(
    [apply("Vigil", :enemies), damage(10)],
    [hero("Ann"), hero("Bob", ["Avenge"]), monster("Imp", ["Riposte"]), monster("Orc")],
    charms: [Charm { name: "Vigil", turns: 9, breaks_on_damage: true, reactions: ["Watch"] }],
    reactions: [avenge, Reaction { name: "Watch", trigger: :hurt, subject: :ally }],
  )

  events = try_on_imp(edit battle).events
  watches = events.filter(event => event.change is :reacted(firing) and firing.reaction == "Watch")
  expect watches.map(watch => "{watch.creature}: {events[watch.cause else 0].sentence()}")
    == ["Orc: Imp loses 1 health, and has 89.", "Imp: Imp loses 10 health, and has 90."]
}
