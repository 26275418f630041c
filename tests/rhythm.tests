// Creatures whose speeds have settled take their turns in a steady rhythm, whatever came before.

import random { Rng }
import ../src/battle { Battle }
import ../src/rules { Charm, Creature, Name, Setup, Speed }
import ./helpers { hero, monster, next_name, pass, pass_turns, start, use }

// In the first turn, Ann slows the Imp for two of its turns.
fn slowed_duel(ann_speed: Speed, imp_speed: Speed) -> Battle {
  var battle = start(Setup {
    creatures: [hero("Ann", speed: ann_speed), monster("Imp", speed: imp_speed)],
    charms: [Charm { name: "Slow", turns: 2, speed_percent: -50 }],
  })

  use(edit battle, "Slow", "Imp")
  battle
}

// Returns how many turns one creature has between each of another's and its next.
fn turns_between(order: [Name], one: Name, other: Name) -> List<Int> {
  var counts = List<Int>()
  for name in order {
    if name == other { counts.push(0) }
    if name == one and not counts.is_empty() { counts[counts.size - 1] += 1 }
  }

  _ = counts.pop()
  counts
}

test "a slow of two turns costs its bearer one turn" {
  var battle = slowed_duel(100, 100)
  expect pass_turns(edit battle, 10) == "Imp Ann Ann Imp Ann Imp Ann Imp Ann Imp"
}

test "once a slow has worn off, the turns keep a steady rhythm, as forecast" {
  ratio = each(1, 2)
  for speed in 1..=300 {
    var battle = slowed_duel(speed * ratio, speed), order: List<Name> = ["Ann"]
    forecast = battle.forecast(119)
    while order.size < 120 { order.push(pass(edit battle).events[0].creature) }
    expect Set.of(turns_between(order[19..], "Ann", "Imp")).keys() == [ratio]
    expect order[1..] == forecast
  }
}

// Speeds and charms go by halves and doubles, so that creatures are often level, or nearly.
fn warped_battle(edit rng: Rng) -> Battle {
  unit = rng.between(1, if rng.chance(0.5) { 300 } else { 2500 })
  creatures = [hero("Ann"), monster("Imp"), hero("Bo"), monster("Orc")]
  start(Setup {
    creatures: creatures.map(one => Creature { ..one, speed: unit << rng.below(3) }),
    charms: [-75, -50, 50, 100, 300].map(speed_percent => Charm {
      name: "{speed_percent}%",
      turns: if rng.chance(0.2) { 40 } else { rng.between(1, 4) },
      speed_percent,
    }),
  })
}

// Whose a turn was, and how fast everyone was on the way to it.
type Beat { actor: Name, paces: List<Int> }

fn expect_rhythm(beats: [Beat], names: [Name], one: Size, other: Size) {
  for steady in beats.chunks_by(beat => (beat.paces[one], beat.paces[other])) {
    paces = steady[0].paces
    if paces[one] % paces[other] != 0 { continue }
    var settled = List<Name>(), ones = 0, others = 0
    for beat in steady {
      ones += Int(beat.actor == names[one])
      others += Int(beat.actor == names[other])
      if ones >= 2 and others >= 2 { settled.push(beat.actor) }
    }

    for count in turns_between(settled, names[one], names[other]) {
      expect count == paces[one] / paces[other]
    }
  }
}

test "after any changes of speed, n times as fast is n turns to each of the other's" (seed: u64) {
  var rng = random.new(seed), battle = warped_battle(edit rng), beats = List<Beat>()
  names = battle.fighters.map(one => one.creature.name)
  charms = battle.fighters[0].creature.abilities
  for turn in 0..400 {
    paces = battle.fighters.map(one => one.creature.speed * one.speed_percent())
    beats.push(Beat { actor: next_name(battle), paces })
    if turn % 80 < 6 and rng.chance(0.5) {
      use(edit battle, charms[rng.below(charms.size)], names[rng.below(names.size)])
    } else {
      pass(edit battle)
    }
  }

  for one in 0..names.size {
    for other in 0..names.size { expect_rhythm(beats, names, one, other) }
  }
}
