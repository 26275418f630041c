import ../src/action { Action }
import ../src/battle { Battle }
import ../src/rules { Setup }
import ./helpers { arena, damage, fighter, hero, monster, pass, pass_turns, story }

test "a faster creature has more turns" {
  var battle = Battle(Setup { creatures: [hero("Ann", speed: 100), monster("Imp", speed: 150)] })
  expect pass_turns(edit battle, 5) == "Imp Ann Imp Ann Imp"
}

test "a turn has a number, a time and an account" {
  var battle = Battle(Setup { creatures: [hero("Ann", speed: 100), monster("Imp", speed: 80)] })
  pass(edit battle)
  turn = pass(edit battle)
  expect turn.number == 2 and turn.time == 1_250_000
  expect story(turn) == """
    0 Imp's turn begins.
    1 Imp passes. [0]
    2 Imp's turn ends. [0]
    """
}

test "nobody can act out of turn" {
  var battle = Battle(Setup { creatures: [hero("Ann"), monster("Imp")] })
  expect battle.play(Action { actor: each("Imp", "Nobody", "") }) fails :not_your_turn
  expect pass_turns(edit battle, 2) == "Ann Imp"
}

test "an action that's sent again is played again, for as long as its actor is next" {
  var battle = arena([damage(5)], [hero("Ann", speed: 300), monster("Imp")])
  action = Action { actor: "Ann", ability: "Try", target: "Imp" }
  for _ in 0..3 { _ = battle.play(action) }
  expect battle.play(action) fails :not_your_turn
  expect fighter(battle, "Imp").health == 85
}
