// Which setups are refused for their teams and names. turnorder.tests has their numbers and fields.

import ../src/battle { Battle }
import ../src/rules { Ability, Charm, Creature, Reaction, Setup }
import ./helpers { apply, arena, dispel, hero, monster }

test "a battle needs two teams, and a different name for each creature" {
  expect Battle(Setup { creatures: [] }) fails :too_few_teams
  expect Battle(Setup { creatures: [hero("Ann"), hero("Bo")] }) fails :too_few_teams
  expect Battle(Setup { creatures: [hero("Ann"), monster("Ann")] }) fails :repeated(
    "creature",
    "Ann",
  )
}

test "a step's charm has to be defined" {
  abilities: List<Ability> = [Ability { name: "Hex", steps: [each(apply("Bane"), dispel("Bane"))] }]
  expect Battle(Setup { creatures: [hero("Ann"), monster("Imp")], abilities }) fails :undefined(
    "charm",
    "Bane",
  )
}

test "each reaction that's named has to be defined" {
  expect arena([], [hero("Ann"), monster("Imp", ["Hiss"])]) fails :undefined("reaction", "Hiss")
  creatures: List<Creature> = [hero("Ann"), monster("Imp")]
  charms: List<Charm> = [Charm { name: "Hex", turns: 1, reactions: ["Hiss"] }]
  expect Battle(Setup { creatures, charms }) fails :undefined("reaction", "Hiss")
  reactions: List<Reaction> = [Reaction { name: "Hiss", trigger: :hurt, steps: [apply("Hex")] }]
  expect Battle(Setup { creatures, reactions }) fails :undefined("charm", "Hex")
}

test "a reaction can't be listed twice" {
  imp = monster("Imp", ["Counter", "Counter"])
  expect arena([], [hero("Ann"), imp]) fails :listed_twice("reaction", "Counter")
}
