// The account of a turn: all that happened, in order, with each event linked to its cause.

import json { Json }
import ./rules { Amount, Charm, Count, Name }

// An event's position in its account.
pub type EventId = Size

pub type Change =
  | turn_began
  | passed
  | slept
  | began_casting(Windup)
  | kept_casting(Windup)
  | used(Use)
  | interrupted(Use)
  | fizzled(Use)
  | spent_mana(Difference)
  | reacted(Firing)
  | missed
  | immune(Immunity)
  | modified(Blow)
  | absorbed(Absorption)
  | unaffected
  | hurt(Wound)
  | healed(Difference)
  | regained_mana(Difference)
  | gained_charm(Gain)
  | lost_charm(Loss)
  | defeated
  | turn_ended

pub Change is Json { tag = :member("kind") }

pub data Use { ability: Name, target: Name? }

// The ability lands after this many more of its user's turns.
pub data Windup { ability: Name, target: Name?, turns: Amount }

// The reaction's steps land once for each stack that gave it, and once more if it's innate.
pub data Firing { reaction: Name, times: Size }

// What a creature was immune to, which is either a kind of damage or a charm.
pub data Immunity { damage_kind: Name? = none, charm: Name? = none }
  where (damage_kind is none) != (charm is none)

// A roll of damage, and what the user's and the recipient's modifiers make of it, before shields.
pub data Blow {
  damage_kind: Name?,
  roll: Size,
  dealt_percent: DamagePercent,
  taken_percent: DamagePercent,
  damage: Size,
}

pub type DamagePercent = Int where 0 <= it <= 1000

// How much health or mana was really lost or gained, and how much there is now.
pub data Difference { amount: Amount, left: Amount }
pub data Wound { amount: Amount, left: Amount, damage_kind: Name? }

// A creature's stacks are numbered in the order that it gained them.
pub data Gain { charm: Name, stack: Int, turns: Count }
pub data Loss { charm: Name, stack: Int, ending: Ending }
pub data Absorption { charm: Name, stack: Int, amount: Amount, left: Amount, damage_kind: Name? }

// Why a stack was lost.
pub table Ending | phrase: Str {
  expired        | "wears off"
  dispelled      | "is dispelled"
  used_up        | "is used up"
  broken         | "breaks"
  replaced       | "is replaced"
  defeated       | "fades"
}

// Only the first event, which begins the turn, has no cause.
pub data Event { cause: EventId?, creature: Name, change: Change }

pub const turn_start: EventId = 0

// A step strips a creature of a charm if it dispels it, breaks it or uses up its last stack.
// `step_start` is that step's first event. So it comes after the cue of any reaction that an
// earlier step set off, but not after the step's own cues.
pub data StrippedCharm { creature: Name, charm: Name, step_start: EventId }

pub type Account {
  pub readonly events: List<Event>,
  pub readonly fired: Set<(Name, Name)> = Set(),  // This is by creature and reaction.

  // The claims ask what had been stripped when a reaction fired, so they need the whole history.
  // The code only asks about now, and looks up the latest `step_start` by creature and charm.
  pub readonly stripped_charms: List<StrippedCharm> = [],
  last_stripped: Map<(Name, Name), EventId> = Map(),
}
  claim is_linked(@events)
  claim fires_once(@events)
  claim every event in @events {
    if event.change is :reacted(firing) { @fired.has((event.creature, firing.reaction)) }
  }

  claim every stripped in @stripped_charms {
    stripped.step_start < @events.size
      and @last_stripped.get((stripped.creature, stripped.charm)) is some(last)
      and last >= stripped.step_start
  }

  claim every key, step_start in @last_stripped {
    @stripped_charms.has(StrippedCharm { creature: key.0, charm: key.1, step_start })
  }

// From any event, the causes lead back to the start of the turn.
pub spec fn is_linked(events: [Event]) -> Bool {
  events.size > 0
    and events[0].change is :turn_began
    and every id in 1..events.size { events[id].cause is some(cause) and cause < id }
}

pub spec fn fires_once(events: [Event]) -> Bool {
  every later in 0..events.size {
    every earlier in 0..later { not is_same_firing(events[earlier], events[later]) }
  }
}

// Whether the events give a reason other than time for the end of a creature's stack of a charm.
pub spec fn is_cut_short(events: [Event], creature: Name, stack: Int, charm: Charm) -> Bool {
  any event in events {
    event.creature == creature
      and event.change is :lost_charm(loss)
      and loss.stack == stack
      and loss.charm == charm.name
      and loss.ending is not :expired
      and (loss.ending is not :broken or charm.breaks_on_damage)
  }
}

// How many stacks of a charm a creature lost, other than by having it renewed.
pub spec fn Account.losses(self, creature: Name, charm: Name) -> Int {
  @events.count(
    event => event.creature == creature
      and event.change is :lost_charm(loss)
      and loss.charm == charm
      and loss.ending is not :replaced
  )
}

// The charms of a creature that were stripped by steps between those two events.
pub spec fn Account.stripped_between(self, creature: Name, after: Int, before: Int) -> [Name] {
  @stripped_charms.filter_map(
    stripped => if stripped.creature == creature and after < stripped.step_start < before {
      some(stripped.charm)
    } else {
      none
    }
  )
}

pub spec fn Account.stripped_since(self, creature: Name, after: Int) -> [Name] {
  @stripped_between(creature, after, @events.size)
}

// What earlier steps stripped is still on record, and nothing more is put down to them.
pub spec fn Account.keeps_stripped_charms(self, earlier: Account) -> Bool {
  (every stripped in earlier.stripped_charms { @stripped_charms.has(stripped) })
    and every stripped in @stripped_charms {
      earlier.stripped_charms.has(stripped) or stripped.step_start >= earlier.events.size
    }
}

// All of the events that were added happened to one creature.
pub spec fn Account.only_tells_of(self, creature: Name, earlier: Account) -> Bool {
  every id in earlier.events.size..@events.size { @events[id].creature == creature }
}

pub spec fn Account.extends(self, earlier: Account) -> Bool {
  earlier.events.size <= @events.size and every id, event in earlier.events { @events[id] == event }
}

spec fn is_same_firing(a: Event, b: Event) -> Bool {
  a.creature == b.creature
    and a.change is :reacted(first)
    and b.change is :reacted(second)
    and first.reaction == second.reaction
}

pub fn Account.new(actor: Name) -> Account {
  Account { events: [Event { cause: none, creature: actor, change: :turn_began }] }
}

pub fn Account.record(
  edit self,
  cause: EventId,
  creature: Name,
  take change: Change,
) -> ignorable EventId {
  require cause < @events.size
  proved require not (change is :reacted(firing) and @has_fired(creature, firing.reaction))

  if change is :reacted(firing) { @fired.add((creature, firing.reaction)) }
  @events.push(Event { cause, creature, change })
  @events.size - 1
}

pub fn Account.has_fired(self, creature: Name, reaction: Name) -> Bool {
  @fired.has((creature, reaction))
}

pub fn Account.note_stripped(edit self, stripped: StrippedCharm) {
  require stripped.step_start < @events.size

  edit last = @last_stripped.get_or_insert((stripped.creature, stripped.charm), stripped.step_start)
  last = max(last, stripped.step_start)
  @stripped_charms.push(stripped)
}

// Whether a step that came after that event has stripped a creature of a charm.
pub fn Account.is_stripped(self, creature: Name, charm: Name, since: EventId) -> Bool {
  claim result == @stripped_since(creature, since).has(charm)

  @last_stripped.get((creature, charm)) is some(step_start) and step_start > since
}

// Says what happened, in a sentence for players.
pub fn Event.sentence(self) -> Text {
  who = @creature
  match @change {
    :turn_began => "{who}'s turn begins."
    :passed => "{who} passes."
    :slept => "{who} sleeps."
    :began_casting(cast) => "{who} begins casting {aimed(cast.ability, cast.target)}."
    :kept_casting(cast) => "{who} keeps casting {cast.ability}."
    :used(use) => "{who} uses {aimed(use.ability, use.target)}."
    :interrupted(use) => "{who}'s {use.ability} is interrupted."
    :fizzled(use) => "{who}'s {use.ability} fizzles, since its target is defeated."
    :spent_mana(mana) => "{who} spends {mana.amount} mana, and has {mana.left}."
    :reacted(firing) => "{who}'s {firing.phrase()} fires."
    :missed => "It misses {who}."
    :immune(immunity) => "{who} is immune to {immunity.name()}."
    :modified(blow) => "{who} faces {blow.phrase()}."
    :absorbed(shield) =>
      "{who}'s {shield.charm} absorbs {damage_phrase(shield.amount, shield.damage_kind)}."
    :unaffected => "{who} is unaffected."
    :hurt(wound) => "{who} loses {wound.phrase()}, and has {wound.left}."
    :healed(health) => "{who} regains {health.amount} health, and has {health.left}."
    :regained_mana(mana) => "{who} regains {mana.amount} mana, and has {mana.left}."
    :gained_charm(gain) => "{who} gains {gain.charm} for {gain.turns.with_noun("turn", "turns")}."
    :lost_charm(loss) => "{who}'s {loss.charm} {loss.ending.phrase}."
    :defeated => "{who} is defeated."
    :turn_ended => "{who}'s turn ends."
  }
}

fn aimed(ability: Name, target: Name?) -> Text {
  if target is some(name) { "{ability} on {name}" } else { ability }
}

fn damage_phrase(amount: Int, damage_kind: Name?) -> Text {
  if damage_kind is some(kind) { "{amount} {kind} damage" } else { "{amount} damage" }
}

fn Immunity.name(self) -> Name {
  @damage_kind else @charm else panic("it has one or the other")
}

fn Blow.phrase(self) -> Text {
  damage = damage_phrase(@damage, @damage_kind)
  "{damage}: a roll of {@roll}, dealt at {@dealt_percent}% and taken at {@taken_percent}%"
}

fn Wound.phrase(self) -> Text {
  if @damage_kind is some(kind) { "{@amount} health to {kind}" } else { "{@amount} health" }
}

fn Firing.phrase(self) -> Text {
  if @times > 1 { "{@reaction} (x{@times})" } else { @reaction }
}
