import ../src/battle { Battle }
import ../src/rules { Ability, Charm, Setup, Speed, SpeedChange }
import ./helpers {
  apply, damage, dispel, fighter, hero, monster, next_name, pass, pass_turns, start, story, use,
}

fn duel() -> Battle {
  start(Setup {
    creatures: [hero("Ann", health: 20), monster("Imp", health: 20)],
    charms: [
      Charm { name: "Haste", turns: 3, speed_percent: 100 },
      Charm { name: "Slow", turns: 3, max_stacks: 2, speed_percent: -30 },
      Charm { name: "Ice", turns: 1, speed_percent: -100 },
      Charm { name: "Blur", turns: 1, speed_percent: 1000 },
    ],
    abilities: [
      Ability { name: "Mire", steps: [apply("Slow"), apply("Slow"), apply("Slow")] },
      Ability { name: "Cure", aim: :ally, steps: [dispel("Slow")] },
      Ability { name: "Slay", steps: [apply("Slow"), damage(99), apply("Haste")] },
    ],
  })
}

test "haste brings exactly three turns sooner, not counting the one in which it's cast" {
  var battle = duel()
  use(edit battle, "Haste", "Ann")
  var times = List<Int>()
  while times.size < 4 {
    turn = pass(edit battle)
    if turn.events[0].creature == "Ann" { times.push(turn.time) }
  }

  expect times == [1_500_000, 2_000_000, 2_500_000, 3_500_000]
}

test "a charm lasts three turns whatever happens to speed" (
  speed: Speed,
  change: SpeedChange,
  on_self: Bool,
) {
  var battle = start(Setup {
    creatures: [hero("Ann", speed: speed), monster("Imp", speed: speed)],
    charms: [
      Charm { name: "Mark", turns: 3 },
      Charm { name: "Warp", turns: 1, speed_percent: change },
    ],
  })

  bearer = if on_self { "Ann" } else { "Imp" }
  use(edit battle, "Mark", bearer)
  var marked_turns = 0
  while fighter(battle, bearer).stacks.any(stack => stack.charm.name == "Mark") {
    if next_name(battle) == bearer { marked_turns += 1 }
    use(edit battle, "Warp", bearer)
  }

  expect marked_turns == 3
}

test "each stack adds its effect, and keeps its own count" {
  var battle = duel()
  use(edit battle, "Slow", "Imp")
  pass(edit battle)
  use(edit battle, "Slow", "Imp")
  imp = fighter(battle, "Imp")
  expect imp.speed_percent() == 40 and imp.stacks.map(stack => imp.turns_left(stack)) == [2, 3]
  expect pass_turns(edit battle, 4) == "Imp Ann Ann Ann"
  expect story(pass(edit battle)) == """
    0 Imp's turn begins.
    1 Imp passes. [0]
    2 Imp's turn ends. [0]
    3 Imp's Slow wears off. [2]
    """
  expect fighter(battle, "Imp").speed_percent() == 70
}

test "at the limit a new stack replaces the oldest, and a dispel ends them all" {
  var battle = duel()
  expect use(edit battle, "Mire", "Imp").events[4].sentence() == "Imp's Slow is replaced."
  expect fighter(battle, "Imp").stacks.map(stack => stack.id) == [2, 3]
  use(edit battle, "Cure", "Imp")
  expect fighter(battle, "Imp").stacks.is_empty()
}

test "speed stays between a tenth and ten times what it was" {
  var battle = duel()
  use(edit battle, "Ice", "Ann")
  use(edit battle, "Blur", "Imp")
  expect battle.fighters.map(one => one.speed_percent()) == [10, 1000]
}

test "the defeated lose their charms, and gain no more" {
  var battle = duel()
  expect story(use(edit battle, "Slay", "Imp")) == """
    0 Ann's turn begins.
    1 Ann uses Slay on Imp. [0]
    2 Imp gains Slow for 3 turns. [1]
    3 Imp loses 20 health, and has 0. [1]
    4 Imp is defeated. [3]
    5 Imp's Slow fades. [4]
    6 Ann's turn ends. [0]
    """
}

test "a forecast allows for charms that wear off, and is empty once the battle is over" {
  var battle = duel()
  use(edit battle, "Haste", "Ann")
  use(edit battle, "Slow", "Imp")
  expect battle.forecast(4) == ["Ann", "Ann", "Imp", "Ann"]
  forecast = battle.forecast(20).join(" ")
  expect pass_turns(edit battle, 20) == forecast
  use(edit battle, "Slay", if next_name(battle) == "Ann" { "Imp" } else { "Ann" })
  expect battle.forecast(3).is_empty()
}

test "haste and slow don't reorder creatures whose turns are already due" {
  (charm, target) = each(("Haste", "Bo"), ("Slow", "Imp"))
  var battle = start(Setup {
    creatures: [hero("Ann", speed: 130), hero("Bo", speed: 130), monster("Imp", speed: 130)],
    charms: [
      Charm { name: "Haste", turns: 3, speed_percent: 50 },
      Charm { name: "Slow", turns: 3, speed_percent: -50 },
    ],
  })

  use(edit battle, charm, target)
  expect pass_turns(edit battle, 2) == "Bo Imp"
}
