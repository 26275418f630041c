// Random battles, in which the engine has to give exactly the referee's answers.

import json
import random { Rng }
import ../src/account { Event }
import ../src/action { Refusal }
import ../src/battle { Battle, Turn }
import ../src/dice { Luck }
import ../src/report { Status, TurnReport }
import ../src/rules { Name, Setup }
import ../turnorder { Contest, Problem }
import ./helpers { story }
import ./referee { Referee }
import ./worlds {
  brittle_setup, deadly_setup, drowsy_setup, elemental_setup, fickle_setup, guarded_setup,
  lingering_setup, random_action_for, random_action, random_setup, tangled_setup,
}

fn compare_accounts(edit rng: Rng, setup: Setup) {
  var battle = Battle(setup), referee = Referee(setup)
  for _ in 0..150 {
    action = random_action(edit rng, battle)
    if referee.refusal(action) is some(refusal) {
      expect battle.play(action) fails refusal
      continue
    }

    turn = battle.play(action)
    expected = referee.play(action)
    if turn != expected { expect story(turn) == story(expected) }  // This is easier to read.
    expect turn == expected
  }
}

test "without reactions, each account is the one that the referee works out" (seed: u64) {
  var rng = random.new(seed), setup = random_setup(edit rng)
  for edit creature in setup.creatures { creature.reactions = [] }
  for edit charm in setup.charms { charm.reactions = [] }
  compare_accounts(edit rng, setup)
}

test "the reactions that fire, their order and their steps are the referee's" (seed: u64) {
  var rng = random.new(seed)
  compare_accounts(edit rng, random_setup(edit rng))
  compare_accounts(edit rng, tangled_setup(edit rng))
}

test "so they are when charms are dispelled and put back while reactions wait" (seed: u64) {
  var rng = random.new(seed)
  compare_accounts(edit rng, fickle_setup(edit rng))
}

test "so they are when charms break or are used up while reactions wait" (seed: u64) {
  var rng = random.new(seed)
  compare_accounts(edit rng, brittle_setup(edit rng))
}

test "so they are when a battle is decided at the end of a turn" (seed: u64) {
  var rng = random.new(seed)
  compare_accounts(edit rng, lingering_setup(edit rng))
}

test "so they are when reactions' targets are defeated" (seed: u64) {
  var rng = random.new(seed)
  compare_accounts(edit rng, deadly_setup(edit rng))
}

test "so they are when creatures fall asleep and wake while reactions wait" (seed: u64) {
  var rng = random.new(seed)
  compare_accounts(edit rng, drowsy_setup(edit rng))
}

test "so they are with modifiers, immunities and riders" (seed: u64) {
  var rng = random.new(seed)
  compare_accounts(edit rng, elemental_setup(edit rng))
}

test "so they are with shields that have thresholds" (seed: u64) {
  var rng = random.new(seed)
  compare_accounts(edit rng, guarded_setup(edit rng))
}

// Reads a turn as a server would.
fn read_turn(reply: Str) -> Turn {
  told = json.decode_strict<TurnReport>(reply)
  events = told.events.map(event => Event {
    cause: event.cause,
    creature: event.creature,
    change: event.change.value,
  })

  expect told.events.map(event => event.text) == events.map(event => event.sentence())
  Turn { number: told.number, time: told.time, events }
}

fn plain_setup(edit rng: Rng) -> Setup {
  if rng.chance(0.5) { random_setup(edit rng) } else { tangled_setup(edit rng) }
}

// Returns the reasons for the refusals.
fn compare_replies(seed: u64, draw_setup: fn(edit Rng) -> Setup) -> Set<Text> {
  var rng = random.new(seed), reasons = Set<Text>()
  setup = draw_setup(edit rng)
  var contest = Contest(json.encode(setup)), referee = Referee(setup)
  for _ in 0..60 {
    status = json.decode_strict<Status>(contest.status())
    expect status == referee.status()
    action = random_action_for(edit rng, status.next else "Ann")
    luck = Luck.all[rng.below(4)]
    request = `{"action": ` + json.encode(action) + `, "luck": "` + luck.name + `"}`
    if referee.refusal(action) is some(refusal) {
      problem = Problem { reason: refusal.name, message: refusal.message }
      expect contest.preview(request) fails problem
      expect contest.play(json.encode(action)) fails problem
      reasons.add(problem.reason)
    } else {
      expect json.decode_strict<List<Name>>(contest.forecast(12)) == referee.forecast(12)
      expect read_turn(contest.preview(request)) == referee.preview(action, luck)
      expect read_turn(contest.play(json.encode(action))) == referee.play(action)
    }
  }

  reasons
}

test "each of the exported calls gives the referee's answer" (seed: u64) {
  _ = compare_replies(seed, plain_setup)
}

test "so it does with modifiers, immunities and riders" (seed: u64) {
  _ = compare_replies(seed, elemental_setup)
}

test "so it does with shields that have thresholds" (seed: u64) {
  _ = compare_replies(seed, guarded_setup)
}

test "the refereed battles reach every refusal" {
  var reasons = Set<Text>()
  for seed in 0..40 { reasons.add_all(compare_replies(u64(seed), plain_setup)) }
  expect Refusal.all.all(refusal => reasons.has(refusal.name))
}
