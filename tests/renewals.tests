// A charm is renewed when a new stack replaces one at the charm's limit.

import random { Rng }
import ../src/action { Action }
import ../src/battle { Battle, Turn }
import ../src/report
import ../src/rules { Ability, Charm, Count, Creature, Name, Reaction, Setup, Trigger }
import ./auditor { Auditor }
import ./helpers {
  apply, arena, damage, dispel, end_of, fighter, firings, heal, hero, monster, next_name, pass,
  start, story, use,
}
import ./worlds { World }

// Ann goes first, and the Toad poisons whoever hurts it.
fn pond(max_stacks: Count = 1) -> Battle {
  start(Setup {
    creatures: [hero("Ann", health: 50), monster("Toad", ["Slime"], health: 50)],
    abilities: [
      Ability { name: "Hit", steps: [damage(1)] },
      Ability { name: "Bite", steps: [damage(10)] },
      Ability { name: "Wallow", aim: :ally, steps: [apply("Poison"), apply("Poison")] },
      Ability { name: "Purge", aim: :ally, steps: [dispel("Poison"), apply("Poison")] },
      Ability { name: "Renew", aim: :ally, steps: [apply("Regrowth")] },
    ],
    charms: [
      Charm { name: "Poison", turns: 3, max_stacks, reactions: ["Venom"] },
      Charm { name: "Regrowth", turns: 3, reactions: ["Mend"] },
    ],
    reactions: [
      Reaction { name: "Slime", trigger: :hurt, target: :instigator, steps: [apply("Poison")] },
      Reaction { name: "Venom", trigger: :turn_ended, steps: [damage(2)] },
      Reaction { name: "Mend", trigger: :turn_ended, steps: [heal(3)] },
    ],
  })
}

// Plays a round for each of Ann's moves, and returns her health after each of her turns. She aims
// Hit at the Toad, and all else is aimed at her.
fn rounds(edit battle: Battle, moves: Str, toad_move: Str = "pass") -> ignorable List<Int> {
  var left = List<Int>()
  for move in moves.words() {
    make_move(edit battle, move)
    left.push(fighter(battle, "Ann").health)
    make_move(edit battle, toad_move)
  }

  left
}

fn make_move(edit battle: Battle, move: Str) {
  match move {
    "pass" => pass(edit battle)
    "Hit" => use(edit battle, move, "Toad")
    else => use(edit battle, move, "Ann")
  }
}

test "poison that's renewed on every turn hurts on every turn" {
  var battle = pond()
  expect rounds(edit battle, "Hit ".repeat(10)) == [50, 48, 46, 44, 42, 40, 38, 36, 34, 32]
}

test "the account shows the replacement, and then the new stack's reaction" {
  var battle = pond()
  rounds(edit battle, "Hit")
  expect story(use(edit battle, "Hit", "Toad")) == """
    0 Ann's turn begins.
    1 Ann uses Hit on Toad. [0]
    2 Toad loses 1 health, and has 48. [1]
    3 Toad's Slime fires. [2]
    4 Ann's Poison is replaced. [3]
    5 Ann gains Poison for 3 turns. [3]
    6 Ann's turn ends. [0]
    7 Ann's Venom fires. [6]
    8 Ann loses 2 health, and has 48. [7]
    """
}

test "a renewed poison still lasts three later turns" {
  var battle = pond()
  expect rounds(edit battle, "Hit Hit pass pass") == [50, 48, 46, 44]
  expect story(pass(edit battle)) == """
    0 Ann's turn begins.
    1 Ann passes. [0]
    2 Ann's turn ends. [0]
    3 Ann's Venom fires. [2]
    4 Ann loses 2 health, and has 42. [3]
    5 Ann's Poison wears off. [2]
    """
  pass(edit battle)
  expect rounds(edit battle, "pass") == [42]
}

test "a stack that's added below the limit sits out, and one that replaces another doesn't" {
  var battle = pond(max_stacks: 2)
  expect rounds(edit battle, "Hit Hit") == [50, 48]
  for health in [44, 40, 36, 32, 28, 24, 20, 16] {
    expect firings(use(edit battle, "Hit", "Toad"))
      == ["Toad's Slime fires.", "Ann's Venom (x2) fires."]
    expect fighter(battle, "Ann").health == health
    pass(edit battle)
  }
}

test "a stack that's replaced twice in a turn reacts only if the first one would have" {
  var battle = pond()
  expect rounds(edit battle, "Wallow Wallow") == [50, 48]
}

test "a stack that's gained after a dispel sits out" {
  var battle = pond()
  expect rounds(edit battle, "Hit Purge pass") == [50, 50, 48]
}

test "a healer who renews her regeneration is healed in that turn" {
  var battle = pond()
  expect rounds(edit battle, "Renew Renew Renew", toad_move: "Bite") == [50, 43, 36]
}

test "poison that's renewed in another creature's turn hurts once in each of its bearer's" {
  var battle = pond()
  expect rounds(edit battle, "pass pass pass pass", toad_move: "Poison") == [50, 48, 46, 44]
}

test "a renewed stack reacts in the old one's place in that turn, and in later ones" {
  var battle = pond()
  rounds(edit battle, "Renew Hit")
  expect firings(use(edit battle, "Renew", "Ann")) == ["Ann's Mend fires.", "Ann's Venom fires."]
  pass(edit battle)
  expect firings(pass(edit battle)) == ["Ann's Mend fires.", "Ann's Venom fires."]
}

test "a stack that's renewed in another creature's turn keeps its place too" {
  var battle = pond()
  rounds(edit battle, "Renew Hit", toad_move: "Regrowth")
  expect firings(pass(edit battle)) == ["Ann's Mend fires.", "Ann's Venom fires."]
}

test "a regeneration that another creature renews still heals before the poison hurts" {
  var battle = arena(
    [damage(8), apply("Regrowth"), apply("Poison"), apply("Regrowth")],
    [monster("Imp"), hero("Ann", health: 10)],
    charms: [Charm { name: "Regrowth", turns: 9, reactions: ["Regrowth"] }],
    reactions: [
      Reaction { name: "Regrowth", trigger: :turn_ended, steps: [heal(3)] },
      Reaction { name: "Poison", trigger: :turn_ended, steps: [damage(2)] },
    ],
  )

  use(edit battle, "Try", "Ann")
  for health in [3, 4] {
    expect story(pass(edit battle)) == """
      0 Ann's turn begins.
      1 Ann passes. [0]
      2 Ann's turn ends. [0]
      3 Ann's Regrowth fires. [2]
      4 Ann regains 3 health, and has {health + 2}. [3]
      5 Ann's Poison fires. [2]
      6 Ann loses 2 health, and has {health}. [5]
      """
    expect report.of_battle(battle).creatures[1].charms.map(one => "{one.charm} {one.stack}")
      == ["Poison 2", "Regrowth 3"]
    pass(edit battle)
  }
}

test "a poisoned healer isn't defeated by renewing the regeneration that keeps her standing" {
  var battle = pond()
  rounds(edit battle, "pass pass pass pass", toad_move: "Bite")
  expect rounds(edit battle, "Hit Hit pass pass") == [10, 8, 6, 4]

  // That Poison wears off. The Toad's next is newer than her Regrowth, so she's healed first.
  expect rounds(edit battle, "Renew", toad_move: "Poison") == [2]
  make_move(edit battle, each("pass", "Renew"))
  expect fighter(battle, "Ann").health == 3
}

test "a renewed charm also keeps its place when it answers something else in that turn" {
  var battle = start(Setup {
    creatures: [hero("Ann", health: 20), monster("Toad", health: 20)],
    abilities: [
      Ability { name: "Maul", steps: [damage(17), apply("Balm"), apply("Gash"), apply("Poison")] },
    ],
    charms: [
      Charm { name: "Balm", turns: 3, reactions: ["Soothe"] },
      Charm { name: "Gash", turns: 3, reactions: ["Bleed"] },
      Charm { name: "Poison", turns: 3, reactions: ["Venom"] },
    ],
    reactions: [
      Reaction { name: "Soothe", trigger: :hurt, steps: [heal(3)] },
      Reaction { name: "Bleed", trigger: :hurt, steps: [damage(2)] },
      Reaction { name: "Venom", trigger: :turn_ended, steps: [damage(1)] },
    ],
  })

  rounds(edit battle, "pass", toad_move: "Maul")
  make_move(edit battle, each("pass", "Balm"))
  expect fighter(battle, "Ann").health == 3
}

type Few = Int where 1 <= it <= 3
type Move = pass | hit | hex_self | hex_self_twice | hex_foe | purge
type Moves = List<Move> where it.size <= 16

// Both creatures can hex themselves and each other. Spite hexes whoever sets it off, at any point
// of a turn, and the hex itself can give it.
fn hexing(turns: Few, max_stacks: Few, spite: Trigger, is_spite_innate: Bool) -> Setup {
  abilities: List<Ability> = [
    Ability { name: "hit", steps: [damage(1)] },
    Ability { name: "hex_self", steps: [apply("Hex", :user)] },
    Ability { name: "hex_self_twice", steps: [apply("Hex", :user), apply("Hex", :user)] },
    Ability { name: "hex_foe", steps: [apply("Hex")] },
    Ability { name: "purge", steps: [dispel("Hex", :user), apply("Hex", :user)] },
  ]

  Setup {
    creatures: [hero("Ann"), monster("Imp")].map(one => Creature {
      ..one,
      health: 1000,
      abilities: abilities.map(ability => ability.name),
      reactions: if is_spite_innate { ["Spite"] } else { [] },
    }),
    abilities,
    charms: [
      Charm {
        name: "Hex",
        turns,
        max_stacks,
        reactions: if is_spite_innate { ["Ache"] } else { ["Spite", "Ache"] },
      },
    ],
    reactions: [
      Reaction { name: "Ache", trigger: :turn_ended, steps: [damage(1)] },
      Reaction {
        name: "Spite",
        trigger: spite,
        subject: :anyone,
        target: :instigator,
        steps: [apply("Hex")],
      },
    ],
  }
}

test "a charm acts once for each stack that its bearer began the turn with, however it's renewed" (
  turns: Few,
  max_stacks: Few,
  spite: Trigger,
  is_spite_innate: Bool,
  moves: Moves,
) {
  setup = hexing(turns, max_stacks, spite, is_spite_innate)
  var battle = Battle(setup), auditor = Auditor(setup)
  for move in moves {
    actor = next_name(battle)
    foe = if actor == "Ann" { "Imp" } else { "Ann" }
    began_with = fighter(battle, actor).stacks.size
    turn = if move is :pass { pass(edit battle) } else { use(edit battle, move.name, foe) }
    aches = turn.events.sum(event => match event.change {
      :reacted(firing) if firing.reaction == "Ache" => firing.times
      else => 0
    })

    expect aches == if move is :purge { 0 } else { began_with }
    auditor.follow(turn)
  }
}

// Every ability only charms its user, and a renewal neither sets off a reaction nor refills a
// shield.
fn self_charming_setup(edit rng: Rng) -> Setup {
  var setup = World.long_chains.draw(edit rng)
  for edit charm in setup.charms { charm.shield = 0 }
  for edit reaction in setup.reactions {
    if reaction.trigger is :targeted | :charmed { reaction.trigger = :turn_ended }
  }

  for edit ability in setup.abilities {
    steps = ability.steps.map(_ => apply(setup.charms[rng.below(setup.charms.size)].name, :user))
    ability = Ability { name: ability.name, aim: :nobody, steps }
  }

  setup
}

fn only_renews(turn: Turn) -> Bool {
  action = turn.events[..end_of(turn)]
  action.count(event => event.change is :gained_charm(_))
    == action.count(event => event.change is :lost_charm(_))
}

// Lost stacks are left out, since a renewal is meant to change when they go.
fn aftermath(turn: Turn) -> List<Text> {
  turn.events[end_of(turn)..]
    .filter(event => event.change is not :lost_charm(_))
    .map(event => event.sentence())
}

fn compare_renewals_with_passes(seed: u64) {
  var rng = random.new(seed), compared = 0
  while compared < 20 {
    var battle = Battle(self_charming_setup(edit rng))
    while battle.turns_played < 60 and battle.next() is some(place) {
      Creature { name: actor, abilities, .. } = battle.fighters[place].creature
      passed = battle.preview(Action { actor }, :real)
      turn = use(edit battle, abilities[rng.below(abilities.size)]) catch :asleep {
        pass(edit battle)
        continue
      }

      if not only_renews(turn) { continue }
      expect aftermath(turn) == aftermath(passed)
      compared += 1
    }
  }
}

test "a turn that only renews charms ends just as a pass would have" (seed: u64) {
  compare_renewals_with_passes(seed)
}

test "a renewal ends as a pass would, even if its charm then answers a wound" {
  compare_renewals_with_passes(17_072_000_373_476_551_134)
}

// Every reaction answers any wound and does nothing, so a Poke shows the order of them all.
fn roll_call_battle(edit rng: Rng, charms: [Name]) -> Battle {
  reactions: List<Name> = ["R1", "R2", "R3", "R4", "R5", "R6"]
  start(Setup {
    creatures: [hero("Ann"), hero("Bo", speed: 70), monster("Imp", speed: 130)],
    abilities: charms.map(name => Ability { name: "Un{name}", aim: :anyone, steps: [dispel(name)] })
      + [Ability { name: "Poke", aim: :nobody, steps: [damage(1, :user)] }],
    charms: charms.map(name => Charm {
      name,
      turns: 100,
      max_stacks: rng.between(1, 3),
      reactions: rng.sample(reactions, rng.between(1, 2)),
    }),
    reactions: reactions.map(name => Reaction { name, trigger: :hurt, subject: :anyone }),
  })
}

fn roll_call(battle: Battle) -> List<Text> {
  firings(battle.preview(Action { actor: next_name(battle), ability: "Poke" }, :real))
}

test "reactions are in the same order after any renewal as before it" (seed: u64) {
  charms: List<Name> = ["C1", "C2", "C3", "C4"]
  var rng = random.new(seed), battle = roll_call_battle(edit rng, charms)
  for _ in 0..80 {
    before = roll_call(battle)
    charm = charms[rng.below(charms.size)]
    bearer = if rng.chance(0.5) { "Ann" } else { "Imp" }
    turn = use(edit battle, if rng.chance(0.1) { "Un{charm}" } else { charm }, bearer)
    if turn.events.any(event => event.change is :lost_charm(loss) and loss.ending is :replaced) {
      expect roll_call(battle) == before
    }
  }
}
