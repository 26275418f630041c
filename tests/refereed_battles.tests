// Random battles, in which the engine has to give exactly the referee's answers.

import json
import random { Rng }
import ../src/account { Event }
import ../src/action { Refusal }
import ../src/battle { Battle, Turn }
import ../src/dice { Luck }
import ../src/report { Status, TurnReport }
import ../src/rules { Name }
import ../turnorder { Contest, Problem }
import ./helpers { story }
import ./referee { Referee }
import ./worlds { World, random_action, random_action_for }

fn compare_accounts(edit rng: Rng, world: World) {
  setup = world.draw(edit rng)
  var battle = Battle(setup), referee = Referee(setup)
  for _ in 0..150 {
    action = random_action(edit rng, battle)
    if referee.refusal(action) is some(refusal) {
      expect battle.play(action) fails refusal
      continue
    }

    turn = battle.play(action)
    expected = referee.play(action)
    if turn != expected { expect story(turn) == story(expected) }  // This is easier to read.
    expect turn == expected
  }
}

test "in every world, each account is the one that the referee works out" (seed: u64) {
  world = each(World.all)
  var rng = random.new(seed)
  for _ in 0..world.refereed { compare_accounts(edit rng, world) }
}

// Reads a turn as a server would.
fn read_turn(reply: Str) -> Turn {
  told = json.decode_strict<TurnReport>(reply)
  events = told.events.map(event => Event {
    cause: event.cause,
    creature: event.creature,
    change: event.change.value,
  })

  expect told.events.map(event => event.text) == events.map(event => event.sentence())
  Turn { number: told.number, time: told.time, events }
}

// Returns the reasons for the refusals.
fn compare_replies(edit rng: Rng, world: World) -> Set<Text> {
  setup = world.draw(edit rng)
  var contest = Contest(json.encode(setup)), referee = Referee(setup), reasons = Set<Text>()
  for _ in 0..60 {
    status = json.decode_strict<Status>(contest.status())
    expect status == referee.status()
    action = random_action_for(edit rng, status.next else "Ann")
    luck = Luck.all[rng.below(4)]
    request = `{"action": ` + json.encode(action) + `, "luck": "` + luck.name + `"}`
    if referee.refusal(action) is some(refusal) {
      problem = Problem { reason: refusal.name, message: refusal.message }
      expect contest.preview(request) fails problem
      expect contest.play(json.encode(action)) fails problem
      reasons.add(problem.reason)
    } else {
      expect json.decode_strict<List<Name>>(contest.forecast(12)) == referee.forecast(12)
      expect read_turn(contest.preview(request)) == referee.preview(action, luck)
      expect read_turn(contest.play(json.encode(action))) == referee.play(action)
    }
  }

  reasons
}

test "in every world, each of the exported calls gives the referee's answer" (seed: u64) {
  world = each(World.all)
  var rng = random.new(seed)
  for _ in 0..world.exported { _ = compare_replies(edit rng, world) }
}

test "the refereed battles reach every refusal" {
  var reasons = Set<Text>()
  for seed in 0..40 {
    var rng = random.new(u64(seed))
    world: World = if rng.chance(0.5) { :few_reactions } else { :long_chains }
    reasons.add_all(compare_replies(edit rng, world))
  }

  expect Refusal.all.all(refusal => reasons.has(refusal.name))
}
