// Creatures whose speeds have settled take their turns in a steady rhythm, whatever came before.

import ../src/battle { Battle }
import ../src/rules { Charm, Name, Setup, Speed }
import ./helpers { hero, monster, pass, pass_turns, start, use }

// In the first turn, Ann slows the Imp for two of its turns.
fn slowed_duel(ann_speed: Speed, imp_speed: Speed) -> Battle {
  var battle = start(Setup {
    creatures: [hero("Ann", ann_speed), monster("Imp", imp_speed)],
    charms: [Charm { name: "Slow", turns: 2, speed_percent: -50 }],
  })

  use(edit battle, "Slow", "Imp")
  battle
}

// Returns how many turns one creature has between each of another's and its next.
fn turns_between(order: [Name], one: Name, other: Name) -> List<Int> {
  var counts = List<Int>()
  for name in order {
    if name == other { counts.push(0) }
    if name == one and not counts.is_empty() { counts[counts.size - 1] += 1 }
  }

  _ = counts.pop()
  counts
}

test "a slow of two turns costs its bearer one turn" {
  var battle = slowed_duel(100, 100)
  expect pass_turns(edit battle, 10) == "Imp Ann Ann Imp Ann Imp Ann Imp Ann Imp"
}

test "once a slow has worn off, the turns keep a steady rhythm, as forecast" {
  ratio = each(1, 2)
  for speed in 1..=300 {
    var battle = slowed_duel(speed * ratio, speed), order: List<Name> = ["Ann"]
    forecast = battle.forecast(119)
    while order.size < 120 { order.push(pass(edit battle).events[0].creature) }
    expect Set.of(turns_between(order[19..], "Ann", "Imp")).keys() == [ratio]
    expect order[1..] == forecast
  }
}
