// Follows a battle as a player would, from its accounts alone, and checks each event against the
// rules. It shares no code with the engine. It counts charms down where the engine counts turns up,
// and keeps each creature's total distance where the engine keeps what's left of a lap.

import ../src/account { Blow, Event }
import ../src/battle { Turn }
import ../src/report { CreatureStatus, StackStatus }
import ../src/rules { Charm, Creature, Name, Reaction, Relation, Setup }

type Tracked {
  creature: Creature,
  status: CreatureStatus,
  run: Int = 0,
  laps: Int = 0,
  stride: Int = 0,
}

// How a creature has a reaction that's about to fire. A charm is listed once for each stack.
type Owed { charms: List<Name>, is_innate: Bool }

pub type Auditor { setup: Setup, creatures: Map<Name, Tracked>, time: Int = 0 }

pub fn Auditor.new(setup: Setup) -> Auditor {
  var creatures = Map<Name, Tracked>()
  for creature in setup.creatures {
    Creature { name, team, health, mana, .. } = creature
    status = CreatureStatus {
      name,
      team,
      health,
      mana,
      speed_percent: 100,
      is_asleep: false,
      casting: none,
      charms: [],
    }

    creatures[name] = Tracked { creature, status }
  }

  Auditor { setup, creatures }
}

pub fn Auditor.statuses(self) -> List<CreatureStatus> { @creatures.map((_, one) => one.status) }

fn Auditor.standing(self) -> List<CreatureStatus> { @statuses().filter(one => one.health > 0) }
fn Auditor.is_over(self) -> Bool { Set.of(@standing().map(status => status.team)).size < 2 }

pub fn Auditor.follow(edit self, turn: Turn) {
  actor = turn.events[0].creature
  expect turn.events[0].change is :turn_began and turn.events[0].cause is none
  @pass_time(actor, turn.time)
  for edit stack in @creatures[actor].status.charms { stack.turns_left -= 1 }

  var fired = Set<(Name, Name)>(), owed = Map<(Name, Name), Owed>()
  for id in 1..turn.events.size {
    event = turn.events[id]
    expect event.cause is some(earlier) and earlier < id
    cause = turn.events[event.cause else 0]
    expect @is_fitting_cause(event, cause)
    if event.change is :reacted(firing) {
      expect not fired.has((event.creature, firing.reaction))
      fired.add((event.creature, firing.reaction))
      expect firing.times <= @sources(event, firing.reaction, turn.events[..id])
      if @first_claim(event.creature, firing.reaction, turn.events[..id]) is some(first) {
        expect event.cause == first
      }

      if @is_only_for_target(firing.reaction) { expect turn.events.get(id + 1)?.cause == id }
      if cause.change is :turn_ended {
        expect not @is_over()
        due = owed.swap_remove((event.creature, firing.reaction)) else panic("it wasn't due")
        is_asleep = @creatures[event.creature].status.is_asleep
        expect firing.times == due.charms.size + Int(due.is_innate and not is_asleep)
      }
    }

    if event.change is :turn_ended { owed = @owed_at_end(actor, sitting_out(turn.events[..id])) }
    if event.change is :modified(blow) { @check_blow(blow, event, turn.events[id + 1]) }
    @check_immunities(event)
    @apply(event, actor)
    if event.change is :lost_charm(loss)
        and loss.ending is not :replaced
        and not @bears(event.creature, loss.charm) {
      for (owner, _), edit due in owed {
        if owner == event.creature { due.charms.retain(charm => charm != loss.charm) }
      }
    }
  }

  // Besides its own end, only the battle's end or a defeat stops a charm that's due.
  for (owner, reaction), due in owed {
    expect due.charms.is_empty()
      or @is_over()
      or @creatures[owner].status.health == 0
      or (@creatures[actor].status.health == 0 and @is_only_for_target(reaction))
  }

  for _, one in @creatures { expect one.status.charms.all(stack => stack.turns_left > 0) }
}

// The very next event shows that damage meeting the oldest shield that it's heavy enough for, or
// else the creature's health.
fn Auditor.check_blow(self, blow: Blow, event: Event, next: Event) {
  expect next.creature == event.creature and next.cause == event.cause
  status = @creatures[event.creature].status
  weight = max(1, blow.roll * blow.dealt_percent / 100)
  room = @oldest_shield(status, weight)?.shield else status.health
  amount = min(blow.damage, room)
  expect match next.change {
    :absorbed(shield) => shield.amount == amount and shield.damage_kind == blow.damage_kind
    :hurt(wound) => wound.amount == amount and wound.damage_kind == blow.damage_kind
    :unaffected => blow.damage == 0
    else => false
  }
}

fn Auditor.oldest_shield(self, status: CreatureStatus, weight: Int) -> StackStatus? {
  status.charms.first_where(stack => stack.shield > 0 and @charm(stack.charm).threshold <= weight)
}

fn Auditor.check_immunities(self, event: Event) {
  Tracked { creature, status, .. } = @creatures[event.creature]
  borne = status.charms.map(stack => @charm(stack.charm))
  kinds = creature.immune_to_kinds + borne.flat_map(charm => charm.immune_to_kinds)
  charms = creature.immune_to_charms + borne.flat_map(charm => charm.immune_to_charms)
  expect match event.change {
    :hurt(wound) => not kinds.any(kind => wound.damage_kind == kind)
    :absorbed(shield) => not kinds.any(kind => shield.damage_kind == kind)
    :gained_charm(gain) => not charms.has(gain.charm)
    :lost_charm(loss) if loss.ending is :replaced => not charms.has(loss.charm)
    :immune(to) =>
      kinds.any(kind => to.damage_kind == kind) or charms.any(charm => to.charm == charm)
    else => true
  }
}

// Counts all that a firing could be for: the owner's nature, the stacks that it still bears, those
// that a blow ended along with the firing's cause, and the spent ones of a shield that it still
// has.
fn Auditor.sources(self, firing: Event, reaction: Name, events: [Event]) -> Int {
  owner = firing.creature
  cause = firing.cause else panic("it was set off")
  var struck_off = 0
  for id, event in events {
    :lost_charm(loss) = event.change else continue
    if event.creature != owner or not @gives(loss.charm, reaction) { continue }
    is_with_cause =
      not events[min(id, cause)..max(id, cause)].any(between => between.change is :reacted(_))
    if (loss.ending is :used_up | :broken | :defeated and is_with_cause)
        or (loss.ending is :used_up and @bears(owner, loss.charm)) {
      struck_off += 1
    }
  }

  borne = @creatures[owner].status.charms.count(stack => @gives(stack.charm, reaction))
  Int(@creatures[owner].creature.reactions.has(reaction)) + borne + struck_off
}

fn Auditor.bears(self, bearer: Name, charm: Name) -> Bool {
  @creatures[bearer].status.charms.any(stack => stack.charm == charm)
}

// Returns the first event to set a reaction off, if nothing has stood in the way of answering it.
fn Auditor.first_claim(self, owner: Name, name: Name, events: [Event]) -> Size? {
  if not @has_had_throughout(owner, name, events) { return none }
  reaction = @reaction(name)
  for id, event in events {
    is_trigger = match reaction.trigger {
      :hurt => event.change is :hurt(_)
      :healed => event.change is :healed(_)
      :charmed => event.change is :gained_charm(_)
      :defeated => event.change is :defeated
      :targeted | :turn_ended => false  // A turn has only one such event.
    }

    if not is_trigger { continue }
    instigator = act_behind(events, id).creature
    if @is_related(owner, reaction.subject, event.creature)
        and @is_related(owner, reaction.instigator, instigator) {
      target = if reaction.target is :subject { event.creature } else { instigator }
      return if @creatures[target].status.health > 0 { id } else { none }
    }
  }

  none
}

// Whether a creature has stood all through the events, and had a reaction ready all that time.
fn Auditor.has_had_throughout(self, owner: Name, reaction: Name, events: [Event]) -> Bool {
  Tracked { creature, status, .. } = @creatures[owner]
  changes = events.filter(event => event.creature == owner).map(event => event.change)
  has_slept = status.is_asleep
    or changes.any(change => change is :lost_charm(loss) and @charm(loss.charm).sleeps)
  old_stacks = status.charms.filter(
    stack => not changes.any(change => change is :gained_charm(gain) and gain.stack == stack.stack)
  )
  status.health > 0
    and ((creature.reactions.has(reaction) and not has_slept)
      or old_stacks.any(stack => @gives(stack.charm, reaction)))
}

// The use or the firing whose step led to an event.
fn act_behind(events: [Event], id: Size) -> Event {
  cause = events[id].cause else panic("no step did that")
  if events[cause].change is :used(_) | :reacted(_) {
    events[cause]
  } else {
    act_behind(events, cause)
  }
}

// Such a reaction always lands on somebody when it fires, if only to miss.
fn Auditor.is_only_for_target(self, reaction: Name) -> Bool {
  steps = @reaction(reaction).steps
  steps.size > 0 and steps.count(step => step.is_rider or step.to is :target) == steps.size
}

fn Auditor.gives(self, charm: Name, reaction: Name) -> Bool {
  @charm(charm).reactions.has(reaction)
}

// Returns the actor's stacks that sit out the end of its turn. Those are all that it has gained in
// the turn, except one that replaced a stack that would have reacted.
fn sitting_out(events: [Event]) -> Set<Int> {
  var stacks = Set<Int>()
  for id, event in events {
    if event.creature != events[0].creature { continue }
    :gained_charm(gain) = event.change else continue
    is_stand_in = events[id - 1].change is :lost_charm(loss)
      and loss.ending is :replaced
      and not stacks.has(loss.stack)
    if not is_stand_in { stacks.add(gain.stack) }
  }

  stacks
}

// Returns what each creature has that reacts to the end of the actor's turn, by owner and reaction.
fn Auditor.owed_at_end(self, actor: Name, idle_stacks: Set<Int>) -> Map<(Name, Name), Owed> {
  var owed = Map<(Name, Name), Owed>()
  for owner in @standing() {
    active = owner.charms.filter(stack => owner.name != actor or not idle_stacks.has(stack.stack))
    for reaction in @setup.reactions {
      is_set_off = reaction.trigger is :turn_ended
        and @is_related(owner.name, reaction.subject, actor)
        and @is_related(owner.name, reaction.instigator, actor)
      if not is_set_off { continue }
      owed[(owner.name, reaction.name)] = Owed {
        charms: active.map(stack => stack.charm).filter(charm => @gives(charm, reaction.name)),
        is_innate: not owner.is_asleep
          and @creatures[owner.name].creature.reactions.has(reaction.name),
      }
    }
  }

  owed
}

fn Auditor.is_related(self, owner: Name, relation: Relation, other: Name) -> Bool {
  if other == owner { return relation is :itself | :ally | :anyone }
  if @creatures[other].creature.team == @creatures[owner].creature.team {
    relation is :ally | :other_ally | :anyone
  } else {
    relation is :enemy | :anyone
  }
}

fn Tracked.pace(self) -> Int { @creature.speed * @status.speed_percent }
fn Tracked.to_go(self) -> Int { (@laps + 1) * 10_000_000_000 - @run }

fn Auditor.pass_time(edit self, actor: Name, now: Int) {
  expect @creatures[actor].status.health > 0 and now >= @time
  for name in @creatures.keys() {
    edit one = @creatures[name]
    if one.status.health > 0 { one.run += (now - @time) * one.pace() }
    if now > @time { one.stride = one.pace() }
  }

  // Nobody was at the line a tick ago, and the actor has been past it for the most of its last
  // stride. The roster settles a tie.
  standing = @creatures.values().filter(one => one.status.health > 0)
  expect now == @time or standing.all(one => one.to_go() + one.pace() > 0)
  due = standing.filter(one => one.to_go() <= 0)
  first = due.first_where(a => due.all(b => a.to_go() * b.stride <= b.to_go() * a.stride))
  expect first?.creature.name == actor

  @creatures[actor].laps += 1
  @time = now
}

fn Auditor.charm(self, name: Name) -> Charm {
  @setup.charms.first_where(charm => charm.name == name) else panic("an unknown charm")
}

fn Auditor.reaction(self, name: Name) -> Reaction {
  @setup.reactions.first_where(reaction => reaction.name == name) else panic("an unknown reaction")
}

fn Auditor.is_fitting_cause(self, event: Event, cause: Event) -> Bool {
  is_act = cause.change is :used(_) | :reacted(_)
  is_own = cause.creature == event.creature
  match event.change {
    :turn_began => false
    :passed | :slept | :began_casting(_) | :kept_casting(_) | :used(_) | :turn_ended =>
      is_own and cause.change is :turn_began
    :spent_mana(_) | :fizzled(_) => is_own and cause.change is :used(_) | :began_casting(_)
    :missed
      | :immune(_)
      | :modified(_)
      | :absorbed(_)
      | :unaffected
      | :hurt(_)
      | :healed(_)
      | :regained_mana(_)
      | :gained_charm(_) => is_act
    :defeated => is_own and cause.change is :hurt(wound) and wound.left == 0
    :interrupted(_) => is_act or is_own and cause.change is :defeated | :gained_charm(_)
    :lost_charm(loss) => match loss.ending {
      :expired => is_own and cause.change is :turn_ended
      :dispelled | :replaced => is_act
      :used_up => is_own
        and cause.change is :absorbed(shield)
        and shield.stack == loss.stack
        and shield.left == 0
      :broken => is_own and cause.change is :hurt(_) and @charm(loss.charm).breaks_on_damage
      :defeated => is_own and cause.change is :defeated
    }
    :reacted(firing) => @setup.reactions.any(
      reaction => reaction.name == firing.reaction and match reaction.trigger {
        :targeted => cause.change is :used(_)
        :hurt => cause.change is :hurt(_)
        :healed => cause.change is :healed(_)
        :charmed => cause.change is :gained_charm(_)
        :defeated => cause.change is :defeated
        :turn_ended => cause.change is :turn_ended
      }
    )
  }
}

fn Auditor.apply(edit self, event: Event, actor: Name) {
  var status = @creatures[event.creature].status
  match event.change {
    :hurt(health) => status.health -= health.amount
    :healed(health) => {
      expect status.health > 0
      status.health += health.amount
    }
    :spent_mana(mana) => status.mana -= mana.amount
    :regained_mana(mana) => status.mana += mana.amount
    :began_casting(cast) | :kept_casting(cast) => {
      expect not status.is_asleep
      status.casting = cast
    }
    :used(_) => {
      expect not status.is_asleep and (status.casting?.turns else 1) == 1
      status.casting = none
    }
    :interrupted(_) => status.casting = none
    :slept => expect status.is_asleep
    :gained_charm(gain) => {
      charm = @charm(gain.charm)
      status.charms.push(StackStatus {
        charm: charm.name,
        stack: gain.stack,
        turns_left: charm.turns,
        shield: charm.shield,
      })

      expect status.charms.count(stack => stack.charm == charm.name) <= charm.max_stacks
    }
    :absorbed(shield) => {
      // The account doesn't give every blow's weight, but this one reached that charm's threshold.
      expect @oldest_shield(status, max(1, @charm(shield.charm).threshold))?.stack == shield.stack
      edit stack =
        status.charms.first_where(one => one.stack == shield.stack) else panic("there's no shield")
      stack.shield -= shield.amount
      expect stack.shield == shield.left
    }
    :lost_charm(loss) => {
      at = status.charms.find_where(stack => stack.stack == loss.stack) else panic("no such stack")
      lost = status.charms.remove(at)
      if loss.ending is :expired { expect lost.turns_left == 0 and event.creature == actor }
    }
    :turn_began
      | :passed
      | :fizzled(_)
      | :reacted(_)
      | :missed
      | :immune(_)
      | :modified(_)
      | :unaffected
      | :defeated
      | :turn_ended => {}
  }

  if event.change is :hurt(wound) { expect wound.left == status.health }
  if event.change is :healed(health) { expect health.left == status.health }
  if event.change is :hurt(_) { expect @oldest_shield(status, weight: 1) is none }
  if event.change is :spent_mana(mana) | :regained_mana(mana) { expect mana.left == status.mana }
  creature = @creatures[event.creature].creature
  expect status.health <= creature.health and status.mana <= creature.mana

  charms = status.charms.map(stack => @charm(stack.charm))
  status.is_asleep = charms.any(charm => charm.sleeps)
  status.speed_percent = max(10, min(1000, 100 + charms.sum(charm => charm.speed_percent)))
  @creatures[event.creature].status = status
}
