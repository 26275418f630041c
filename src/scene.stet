// A turn in progress, and how one step of an ability or a reaction lands in it.

import ./account { Account, DamagePercent, EventId, Immunity }
import ./causes { has_true_causes, is_called_for }
import ./cues { Cue }
import ./dice { Roller }
import ./fighter { Fighter, bear_true_charms, names_of, stay_defeated }
import ./impacts {
  Impact, cover_the_step, cues_from, note_stripped_charms, notes_stripped_charms, places_held,
  took_hold_at,
}
import ./landings { landings, lands_once, spare_landings }
import ./ledger { Measure, unexplained }
import ./modifiers { Dealer, all_dealt, rightful_percent, strike }
import ./rules { Name, Recipient, Rules, Step, are_distinct }

pub data Scene {
  fighters: List<Fighter>,
  roller: Roller,
  account: Account,

  // For each act's event, the places on which its latest step that isn't a rider took hold. No
  // reaction begins with a rider, so each round of its steps starts afresh.
  took_hold: Map<EventId, List<Size>> = Map(),
}

// One use of an ability or a reaction. The user and the target are places in the roster. A last
// gasp is a reaction to the user's own defeat, which is all that the defeated can do.
pub data Act { user: Size, target: Size?, event: EventId, is_last_gasp: Bool = false }

// Lands a step, notes what its riders and the waiting reactions have to know, and returns what
// there is to react to.
pub fn Scene.land(edit self, rules: Rules, step: Step, act: Act) -> List<Cue> {
  proved require is_called_for(rules, @account, act.event, step)
  proved require are_distinct(names_of(@fighters))

  claim @lands_within(rules, old self, act.event, 1)
  claim every cue in result { cue.is_in(@account) and cue.trigger is not :turn_ended }
  claim @follows(rules, old self)
  claim identical(@account.fired, old @account.fired)

  // A charm is put down to this step just if the step dispelled it, broke it or used it all up.
  claim notes_stripped_charms(@account, old @account, @fighters, old @account.events.size)

  // A step that isn't a rider notes just where it took hold, and nothing else changes that note.
  claim if not step.is_rider {
    @took_hold.get(act.event) is some(places)
      and every place: Size { places.has(place) == @shows_hold(old self, step, place) }
  }

  claim every event: EventId {
    (event == act.event and not step.is_rider)
      or identical(@took_hold.get(event), (old self).took_hold.get(event))
  }

  // If it took hold on nobody, its riders change nothing, not even the dice or the account.
  claim if step.is_rider and (old self).took_hold.get(act.event)?.size == 0 {
    identical(self, old self) and result.is_empty()
  }

  // Both percentages are as they were before the step landed on anyone.
  claim before Scene.land_on(scene, _, place, _, dealt, _) {
    settled = rightful_percent(all_dealt((old self).fighters[act.user]), step.damage_kind)
    dealt == (if place == act.user { 100 } else { settled })
      and identical(scene.fighters[place], (old self).fighters[place])
  }

  step_start = @account.events.size
  impacts = @land_on_all(rules, step, act)
  note_stripped_charms(edit @account, @fighters, impacts, step_start)
  if not step.is_rider { @took_hold[act.event] = places_held(impacts) }
  cues_from(impacts, @account, instigator: act.user)
}

// Lands a step on each of its recipients, in the order of the roster.
fn Scene.land_on_all(edit self, rules: Rules, step: Step, act: Act) -> List<Impact> {
  proved require is_called_for(rules, @account, act.event, step)
  proved require are_distinct(names_of(@fighters))

  claim @lands_within(rules, old self, act.event, 1)
  claim @follows(rules, old self)
  claim identical(@account.fired, old @account.fired)
    and identical(@account.stripped_charms, old @account.stripped_charms)
    and identical(@took_hold, old @took_hold)
  claim cover_the_step(result, @fighters, @account.events, old @account.events.size)
  claim every place: Size {
    took_hold_at(result, place) == @shows_hold(old self, step, place)
  }

  claim if step.is_rider and (old self).took_hold.get(act.event)?.size == 0 {
    identical(self, old self) and result.is_empty()
  }

  subjects = @subjects_of(step, act)
  dealer = Dealer(@fighters[act.user], act.user, step.damage_kind)
  var impacts = List<Impact>()
  for done, place in subjects {
    invariant every event: EventId {
      every creature: Name {
        landings(@account.events, event, creature) - landings(old @account.events, event, creature)
          <= Int(
            event == act.event
              and any at in 0..done { (old self).fighters[subjects[at]].creature.name == creature }
          )
      }
    }

    invariant every other, was in old @fighters {
      subjects[..done].has(other) or identical(@fighters[other], was)
    }

    invariant cover_the_step(impacts, @fighters, @account.events, old @account.events.size)
    invariant every other: Size {
      took_hold_at(impacts, other) == @shows_hold(old self, step, other)
    }

    invariant done > 0 or (identical(self, old self) and impacts.is_empty())

    first = @account.events.size
    took_hold = @land_on(rules, place, step, dealer.percent_to(place), act.event)
    impacts.push(Impact { place, first, end: @account.events.size, took_hold })
  }

  impacts
}

// Returns those of a step's recipients on whom it's to land.
fn Scene.subjects_of(self, step: Step, act: Act) -> List<Size> {
  claim every later in 0..result.size {
    every earlier in 0..later { result[earlier] < result[later] }
  }

  claim every place: Size {
    result.has(place)
      == (recipients(@fighters, step.to, act).has(place)
        and (@fighters[act.user].health > 0 or act.is_last_gasp)
        and (not step.is_rider or @carries_rider(act, step.to, place)))
  }

  if not @fighters[act.user].is_standing() and not act.is_last_gasp { return [] }
  places = recipients(@fighters, step.to, act)
  if not step.is_rider { return places }
  took_hold = Set.of(@took_hold.get(act.event) else panic("a rider never comes first"))
  places.filter(place => if step.to is :user { took_hold.size > 0 } else { took_hold.has(place) })
}

// Returns a cue for each creature that some of an ability's steps are about to reach.
pub fn Scene.targeted(self, steps: [Step], act: Act) -> List<Cue> {
  claim every cue in result { cue.trigger is :targeted and cue.event == act.event }

  reached = Set.of(steps.flat_map(step => recipients(@fighters, step.to, act)))
  reached.keys()
    .sorted()
    .map(subject => Cue { trigger: :targeted, subject, instigator: act.user, event: act.event })
}

// Nothing lands on a defeated creature.
fn recipients(fighters: [Fighter], to: Recipient, act: Act) -> List<Size> {
  claim every later in 0..result.size {
    every earlier in 0..later { result[earlier] < result[later] }
  }

  claim every place in result { place < fighters.size }
  claim every place, fighter in fighters {
    result.has(place)
      == (fighter.health > 0 and match to {
        :target => act.target == place
        :user => act.user == place
        :allies => fighter.creature.team == fighters[act.user].creature.team
        :enemies => fighter.creature.team != fighters[act.user].creature.team
      })
  }

  var places = List<Size>()
  for place, fighter in fighters {
    is_included = match to {
      :target => act.target == place
      :user => act.user == place
      :allies => fighter.is_ally_of(fighters[act.user])
      :enemies => not fighter.is_ally_of(fighters[act.user])
    }

    if is_included and fighter.is_standing() { places.push(place) }
  }

  places
}

// Returns whether the step took hold.
fn Scene.land_on(
  edit self,
  rules: Rules,
  place: Size,
  step: Step,
  dealt_percent: DamagePercent,
  cause: EventId,
) -> Bool {
  proved require is_called_for(rules, @account, cause, step)

  // The immune are left as they were, and the account gains just a miss or the immunity.
  claim if is_immune((old self).fighters[place], step) {
    identical(@fighters[place], (old self).fighters[place])
      and @account.events.size == old @account.events.size + 1
      and @account.events[old @account.events.size].change is :missed | :immune(_)
  }

  claim result == @shows_hold(old self, step, place) and identical(@took_hold, old @took_hold)
  claim every other, was in old @fighters { other == place or identical(@fighters[other], was) }
  claim lands_once(cause, @fighters[place].creature.name, @account, old @account)
  claim @account.only_tells_of(@fighters[place].creature.name, old @account)
  claim @follows(rules, old self)
  claim identical(@account.fired, old @account.fired)

  edit fighter = @fighters[place]
  if @roller.misses(step.miss_percent) {
    @account.record(cause, fighter.creature.name, :missed)
    return false
  }

  if immunity_to(step, fighter) is some(immunity) {
    @account.record(cause, fighter.creature.name, :immune(immunity))
    return false
  }

  events_before = @account.events.size
  health_before = fighter.health
  match step.effect {
    :damage(dice) => strike(
      edit fighter,
      @roller.roll(dice),
      step.damage_kind,
      dealt_percent,
      cause,
      edit @account,
    )
    :heal(dice) => fighter.heal(@roller.roll(dice), cause, edit @account)
    :restore_mana(dice) => fighter.restore_mana(@roller.roll(dice), cause, edit @account)
    :apply(named) => fighter.gain(rules.charm(named.charm), cause, edit @account)
    :dispel(named) => fighter.dispel(named.charm, cause, edit @account)
    :interrupt => fighter.interrupt(cause, edit @account)
  }

  if @account.events.size == events_before {
    @account.record(cause, fighter.creature.name, :unaffected)
    return false
  }

  // Damage doesn't take hold if it comes to 0, or is wholly absorbed.
  step.effect is not :damage(_) or fighter.health < health_before
}

// Immunity to a charm only keeps new stacks off, so a dispel still ends the old ones.
fn immunity_to(step: Step, recipient: Fighter) -> Immunity? {
  claim (result is not none) == is_immune(recipient, step)

  if step.damage_kind is some(damage_kind) and recipient.is_immune_to_kind(damage_kind) {
    Immunity { damage_kind }
  } else if step.effect is :apply(named) and recipient.is_immune_to_charm(named.charm) {
    Immunity { charm: named.charm }
  } else {
    none
  }
}

// The rest is what the claims say about a turn in progress.

spec fn is_immune(fighter: Fighter, step: Step) -> Bool {
  match step.effect {
    :damage(_) => fighter.ignores_kind(step.damage_kind)
    :apply(named) => fighter.ignores_charm(named.charm)
    :heal(_) | :restore_mana(_) | :dispel(_) | :interrupt => false
  }
}

// Damage has taken hold if it cost health, and any other step if it changed anything.
spec fn Scene.shows_hold(self, before: Scene, step: Step, place: Int) -> Bool {
  now = @fighters.get(place) else return false
  was = before.fighters.get(place) else return false
  if step.effect is :damage(_) { now.health < was.health } else { not identical(now, was) }
}

// The act's step took hold there, or on anyone if the rider is to the user.
spec fn Scene.carries_rider(self, act: Act, to: Recipient, place: Int) -> Bool {
  @took_hold.get(act.event) is some(places) and any held in places { held == place or to is :user }
}

// All that has to hold of any stretch of a turn, from after it begins until charms wear off.
pub spec fn Scene.follows(self, rules: Rules, before: Scene) -> Bool {
  @keeps_timers(before)
    and @keeps_charms_true(rules, before)
    and @account.keeps_stripped_charms(before.account)
    and @keeps_turn_end_stacks(before)
    and @revives_nobody(before)
    and @is_balanced(before)
    and @has_true_causes(rules, before)
}

spec fn Scene.keeps_timers(self, before: Scene) -> Bool {
  @account.extends(before.account)
    and @fighters.size == before.fighters.size
    and every place, fighter in @fighters {
      fighter.keeps_timers(before.fighters[place], @account.events)
    }
}

pub spec fn Scene.keeps_charms_true(self, rules: Rules, before: Scene) -> Bool {
  not bear_true_charms(rules, before.fighters) or bear_true_charms(rules, @fighters)
}

spec fn Scene.keeps_turn_end_stacks(self, before: Scene) -> Bool {
  @fighters.size == before.fighters.size and every place, fighter in @fighters {
    fighter.creature == before.fighters[place].creature
      and fighter.keeps_turn_end_stacks(before.fighters[place], @account, before.account)
  }
}

// The account has grown by just what has changed in the fighters.
pub spec fn Scene.is_balanced(self, before: Scene) -> Bool {
  every creature: Name {
    every measure: Measure {
      unexplained(@fighters, @account.events, creature, measure)
        == unexplained(before.fighters, before.account.events, creature, measure)
    }
  }
}

pub spec fn Scene.has_true_causes(self, rules: Rules, before: Scene) -> Bool {
  has_true_causes(rules, @account.events, before.account.events.size)
}

// Nothing has landed but what new acts allow for, and `steps` steps of the act at `event`.
pub spec fn Scene.lands_within(
  self,
  rules: Rules,
  before: Scene,
  event: EventId,
  steps: Int,
) -> Bool {
  every act: EventId {
    every creature: Name {
      spare_landings(rules, @account.events, act, creature) + (if act == event { steps } else { 0 })
        >= spare_landings(rules, before.account.events, act, creature)
    }
  }
}

// Nothing has landed but what new acts allow for.
pub spec fn Scene.lands_nothing_extra(self, rules: Rules, before: Scene) -> Bool {
  every act: EventId {
    every creature: Name {
      spare_landings(rules, @account.events, act, creature)
        >= spare_landings(rules, before.account.events, act, creature)
    }
  }
}

pub spec fn Scene.revives_nobody(self, before: Scene) -> Bool {
  stay_defeated(before.fighters, @fighters)
}

pub spec fn Scene.is_turn_of(self, actor: Size) -> Bool {
  actor < @fighters.size and @account.events.first()?.creature == @fighters[actor].creature.name
}

pub proof fn stretches_join(rules: Rules, first: Scene, middle: Scene, last: Scene) {
  require middle.follows(rules, first) and last.follows(rules, middle)

  claim last.follows(rules, first)
}
