// A battle between turns: whose turn is next, and playing it.

import ./account { Account, Event, fires_once, is_linked, turn_start }
import ./action { Action, Refusal, shows_choice }
import ./causes { has_true_causes }
import ./dice { Luck, Roller }
import ./fighter { Fighter, bear_true_charms, is_decided, names_of, stay_defeated }
import ./landings { never_lands_extra }
import ./ledger { balanced_tells_all, tells_every_change }
import ./rules { InvalidSetup, Name, Rules, Setup, are_distinct }
import ./scene { Scene }
import ./timeline { Pace, Timeline, lap }
import ./turn

pub data Turn { number: Int, time: Int, events: List<Event> }

pub type Battle {
  rules: Frozen<Rules>,  // A preview shares these.
  pub readonly fighters: List<Fighter>,
  timeline: Timeline,
  roller: Roller,
  pub readonly turns_played: Int = 0,
}
  claim every fighter in @fighters { fighter.is_between_turns() }
  claim @timeline.distances.size == @fighters.size
  claim are_distinct(names_of(@fighters))
  claim bear_true_charms(@rules, @fighters)

pub fn Battle.new(setup: Setup) -> Battle fails InvalidSetup {
  claim if succeeds { result.is_fresh_from(setup) }

  Battle {
    rules: Frozen.of(Rules(setup)),
    fighters: setup.creatures.map(creature => Fighter(creature)),
    timeline: Timeline(setup.creatures.size),
    roller: Roller(setup.seed),
  }
}

// Returns the place in the roster of the creature whose turn is next, or none if the battle is
// over.
pub fn Battle.next(self) -> Size? {
  claim if result is some(actor) { actor < @fighters.size and @fighters[actor].health > 0 }
  claim if result is some(actor) {
    every other in 0..@fighters.size { @timeline.is_no_later(@rightful_paces(), actor, other) }
  }

  // It's somebody's turn exactly as long as two enemies are standing.
  claim (result is not none) == any a in @fighters {
    any b in @fighters {
      a.health > 0 and b.health > 0 and a.creature.team != b.creature.team
    }
  }

  if is_decided(@fighters) { none } else { @timeline.next(paces(@fighters)) }
}

// Returns none while the battle goes on, and after a draw.
pub fn Battle.winner(self) -> Name? {
  claim (result is not none) == (@next() is none and @fighters.any(fighter => fighter.health > 0))
  claim if result is some(team) {
    every fighter in @fighters { fighter.health == 0 or fighter.creature.team == team }
  }

  if not is_decided(@fighters) { return none }
  (try @fighters.first_where(fighter => fighter.is_standing())).creature.team
}

// Plays one whole turn. A refused action changes nothing.
pub fn Battle.play(edit self, action: Action) -> Turn fails Refusal {
  claim terminates
  claim succeeds == (old self).allows(action)
  claim if fails { identical(self, old self) }
  claim if succeeds { @has_played(old self, result) }
  claim if succeeds { result.begins_with(action) }

  actor = @next() else fail :battle_over
  choice = action.check(@rules, @fighters, actor)

  _ = @timeline.advance(paces(@fighters))
  account = Account(@fighters[actor].creature.name)
  var scene = Scene { fighters: @fighters, roller: @roller, account }
  turn.run(edit scene, @rules, actor, choice)
  proof balanced_tells_all(scene.account.events, @fighters, scene.fighters)
  @fighters = scene.fighters
  @roller = scene.roller
  @turns_played += 1
  Turn { number: @turns_played, time: @timeline.time, events: scene.account.events }
}

// Plays the turn on a copy of the battle, dice and all.
pub fn Battle.preview(self, action: Action, luck: Luck) -> Turn fails Refusal {
  claim succeeds == @allows(action)

  var draft = copy self
  draft.roller.luck = luck
  draft.play(action)
}

// Returns whose the coming turns will be, if nothing happens but that charms wear off.
pub fn Battle.forecast(self, turns: Size) -> List<Name> {
  var order = List<Name>()
  if is_decided(@fighters) { return order }
  var fighters = copy @fighters, timeline = copy @timeline
  for _ in 0..turns {
    actor = timeline.advance(paces(fighters)) else panic("somebody is standing")
    name = fighters[actor].creature.name
    var unread = Account(name)
    fighters[actor].begin_turn()
    fighters[actor].end_turn(turn_start, edit unread)
    order.push(name)
  }

  order
}

fn paces(fighters: [Fighter]) -> List<Pace?> { fighters.map(fighter => fighter.pace()) }

// The rest is what the claims say about battles.

// The rules are the setup's. Everyone is there, whole and uncharmed, and nobody has a head start.
pub spec fn Battle.is_fresh_from(self, setup: Setup) -> Bool {
  @rules.keeps_all_of(setup)
    and @fighters.size == setup.creatures.size
    and @timeline.distances.all(distance => distance == lap)
    and every place, fighter in @fighters {
      fighter.creature == setup.creatures[place]
        and fighter.health == fighter.creature.health
        and fighter.mana == fighter.creature.mana
        and fighter.stacks.is_empty()
    }
}

pub spec fn Battle.allows(self, action: Action) -> Bool {
  @next() is some(actor) and action.is_legal(@rules, @fighters, @fighters[actor])
}

// The ability that the actor sets about, and its target, are the ones that the player asked for.
pub spec fn Turn.begins_with(self, action: Action) -> Bool {
  ability = action.ability else return true
  @events.get(1) is some(event) and shows_choice(event.change, ability, action.target)
}

// All else that's proved of the battle before a turn, the turn's account and the battle after it.
pub spec fn Battle.has_played(self, before: Battle, turn: Turn) -> Bool {
  identical(@rules, before.rules)
    and (every place, was in before.fighters { @fighters.get(place)?.creature == was.creature })
    and @is_in_order(before, turn)
    and is_linked(turn.events)
    and has_true_causes(before.rules, turn.events, 1)
    and tells_every_change(turn.events, before.fighters, @fighters)
    and fires_once(turn.events)
    and never_lands_extra(before.rules, turn.events)
    and stay_defeated(before.fighters, @fighters)
    and every place, fighter in @fighters {
      fighter.has_aged(before.fighters[place], Int(before.next() == place), turn.events)
    }
}

spec fn Battle.rightful_paces(self) -> [Pace?] { @fighters.map(fighter => fighter.rightful_pace()) }

// The turn that's shown is that of the creature that was due first, at the time when it was due.
// Nothing that happened in it moved anyone's place in the race.
spec fn Battle.is_in_order(self, before: Battle, turn: Turn) -> Bool {
  before.next() is some(actor)
    and turn.events.first()?.creature == before.fighters[actor].creature.name
    and @timeline.has_run(before.timeline, before.rightful_paces(), actor)
    and turn.time == @timeline.time
    and turn.number == before.turns_played + 1
    and turn.number == @turns_played
}
