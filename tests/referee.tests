// A slow, plain version of the rules in README.md and NOTES.md, which works out the whole account
// that each action should get. It shares only types with the engine, and has to stay that way.

import random { Rng }
import ../src/account {
  Absorption, Blow, Change, Difference, Ending, Event, Firing, Gain, Immunity, Loss, Use, Windup,
  Wound,
}
import ../src/action { Action, Refusal }
import ../src/battle { Turn }
import ../src/dice { Dice, Luck }
import ../src/report { CreatureStatus, StackStatus, Status }
import ../src/rules {
  Ability, Charm, Creature, Modifier, Name, Reaction, Recipient, Relation, Setup, Step, Trigger,
}

const lap = 10_000_000_000

type Borne { charm: Charm, id: Int, turns_left: Int, shield: Int }

type Player {
  creature: Creature,
  health: Int,
  mana: Int,
  to_go: Int = lap,
  stacks: List<Borne> = [],
  lineup: List<Int> = [],  // The stacks that it began its turn with, or their replacements.
  order: List<Int> = [],   // All of its stacks, in the order that they react.
  stacks_gained: Int = 0,
  casting: Windup? = none,
}

fn Player.is_asleep(self) -> Bool { @stacks.any(stack => stack.charm.sleeps) }

fn Player.speed_percent(self) -> Int {
  max(10, min(1000, 100 + @stacks.sum(stack => stack.charm.speed_percent)))
}

fn Player.damage_dealt(self) -> List<Modifier> {
  @creature.damage_dealt + @stacks.flat_map(stack => stack.charm.damage_dealt)
}

fn Player.damage_taken(self) -> List<Modifier> {
  @creature.damage_taken + @stacks.flat_map(stack => stack.charm.damage_taken)
}

fn Player.immunities(self) -> List<Immunity> {
  kinds = @creature.immune_to_kinds + @stacks.flat_map(stack => stack.charm.immune_to_kinds)
  charms = @creature.immune_to_charms + @stacks.flat_map(stack => stack.charm.immune_to_charms)
  kinds.map(damage_kind => Immunity { damage_kind }) + charms.map(charm => Immunity { charm })
}

fn percentage(modifiers: [Modifier], step: Step) -> Int {
  var percent = 100
  for modifier in modifiers {
    if modifier.damage_kind is some(kind) and step.damage_kind != kind { continue }
    percent += modifier.percent
  }

  max(0, min(1000, percent))
}

fn Player.pace(self) -> Int { @creature.speed * @speed_percent() }

fn Player.wait(self) -> Int {
  if @to_go <= 0 { 0 } else { (@to_go - 1) / @pace() + 1 }
}

// Who lands some steps, on whom, and the event that says so.
type Deed { user: Name, target: Name?, event: Size, is_last_gasp: Bool = false }

// Something that may set off a reaction.
type Stir { trigger: Trigger, subject: Name, instigator: Name, event: Size }

// A reaction that a creature could answer with, and the charm of each stack that gives it.
type Readiness { owner: Name, reaction: Reaction, is_innate: Bool, charms: List<Name> }

fn Readiness.target(self, stir: Stir) -> Name {
  if @reaction.target is :subject { stir.subject } else { stir.instigator }
}

// A reaction that has been set off. A charm that ends meanwhile is struck from its readiness.
type Wait { one: Readiness, stir: Stir }

pub type Referee {
  setup: Setup,
  players: Map<Name, Player>,
  rng: Rng,
  luck: Luck = :real,
  time: Int = 0,
  queue: List<Name> = [],  // Those that crossed the line in this tick, and have yet to act.
  turns_played: Int = 0,
  events: List<Event> = [],
  waiting: List<Wait> = [],
}

pub fn Referee.new(setup: Setup) -> Referee {
  players = Map.of(
    setup.creatures,
    creature => (creature.name, Player { creature, health: creature.health, mana: creature.mana }),
  )
  Referee { setup, players, rng: random.new(setup.seed) }
}

pub fn Referee.status(self) -> Status {
  Status {
    turns_played: @turns_played,
    next: @next(),
    winner: if @is_over() { @standing().first().map(name => @team(name)) } else { none },
    creatures: @players.map((name, player) => CreatureStatus {
      name,
      team: player.creature.team,
      health: player.health,
      mana: player.mana,
      speed_percent: player.speed_percent(),
      is_asleep: player.is_asleep(),
      casting: player.casting,
      charms: player.stacks.map(stack => StackStatus {
        charm: stack.charm.name,
        stack: stack.id,
        turns_left: stack.turns_left,
        shield: stack.shield,
      }),
    }),
  }
}

// Everyone passes, in a battle with no reactions and no casts.
pub fn Referee.forecast(self, turns: Size) -> List<Name> {
  var quiet = copy self, order = List<Name>()
  for _, edit player in quiet.players {
    player.casting = none
    player.creature.reactions = []
    for edit stack in player.stacks { stack.charm.reactions = [] }
  }

  while order.size < turns and quiet.next() is some(actor) {
    order.push(quiet.play(Action { actor }).events[0].creature)
  }

  order
}

pub fn Referee.preview(self, action: Action, luck: Luck) -> Turn {
  var draft = Referee { ..self, luck }
  draft.play(action)
}

// Where several reasons apply, this gives the one that Refusal lists first.
pub fn Referee.refusal(self, action: Action) -> Refusal? {
  actor = @next() else return :battle_over
  if action.actor != actor { return :not_your_turn }
  name = action.ability else return action.target.map(_ => Refusal.invalid_target)
  player = @players[actor]
  if player.is_asleep() { return :asleep }
  if player.casting is not none { return :casting }
  if not player.creature.abilities.any(known => known == name) { return :unknown_ability }
  ability = @ability(name)
  if ability.cost > player.mana { return :not_enough_mana }
  if action.target is none and ability.aim is not :nobody { return :target_needed }
  wanted = action.target else return none
  target = @standing().first_where(other => other == wanted) else return :invalid_target
  fits = @relations(actor, target).any(relation => relation.name == ability.aim.name)
  if fits { none } else { :invalid_target }
}

pub fn Referee.play(edit self, action: Action) -> Turn {
  require @refusal(action) is none

  actor = @next() else panic("the battle is over")
  @queue = copy @coming()[1..]
  wait = @players[actor].wait()
  @time += wait
  for name in @standing() { @players[name].to_go -= wait * @players[name].pace() }
  @players[actor].to_go += lap
  for edit stack in @players[actor].stacks { stack.turns_left -= 1 }
  @players[actor].lineup = @players[actor].stacks.map(stack => stack.id)

  @events = [Event { cause: none, creature: actor, change: :turn_began }]
  @act(actor, action)
  turn_end = @note(0, actor, :turn_ended)
  stir = Stir { trigger: :turn_ended, subject: actor, instigator: actor, event: turn_end }
  @react(@readiness(turn_end_of: actor), [stir])

  for stack in copy @players[actor].stacks {
    if stack.turns_left == 0 { @lose(actor, stack, :expired, turn_end) }
  }

  @turns_played += 1
  Turn { number: @turns_played, time: @time, events: @events }
}

fn Referee.standing(self) -> List<Name> { @players.keys().filter(name => @is_standing(name)) }
fn Referee.is_standing(self, name: Name) -> Bool { @players[name].health > 0 }
fn Referee.team(self, name: Name) -> Name { @players[name].creature.team }
fn Referee.is_over(self) -> Bool { Set.of(@standing().map(name => @team(name))).size < 2 }

fn Referee.next(self) -> Name? {
  if @is_over() { return none }
  @coming().first()
}

// Lists those whose turns are in the soonest tick, in the order that they cross the line.
fn Referee.coming(self) -> List<Name> {
  waiting = @queue.filter(name => @is_standing(name))
  if not waiting.is_empty() { return waiting }
  wait = @standing().map(name => @players[name].wait()).min()
  var names = @standing().filter(name => @players[name].wait() == wait)
  names.sort_with(
    (a, b) => @players[a].to_go * @players[b].pace() < @players[b].to_go * @players[a].pace()
  )
  names
}

fn Referee.ability(self, name: Str) -> Ability {
  @setup.abilities.first_where(ability => ability.name == name) else panic("an unknown ability")
}

fn Referee.note(edit self, cause: Size, creature: Name, change: Change) -> ignorable Size {
  @events.push(Event { cause, creature, change })
  @events.size - 1
}

fn Referee.act(edit self, actor: Name, action: Action) {
  if action.ability is some(name) {
    ability = @ability(name)
    target = @players.keys().first_where(other => action.target == other)
    cast = Windup { ability: ability.name, target, turns: ability.windup }
    event = @note(0, actor, if cast.turns > 0 { :began_casting(cast) } else { :used(use_of(cast)) })
    @players[actor].mana -= ability.cost
    if ability.cost > 0 {
      mana = Difference { amount: ability.cost, left: @players[actor].mana }
      @note(event, actor, :spent_mana(mana))
    }

    @hold_or_release(actor, cast, event)
  } else if @players[actor].casting is some(was) {
    cast = Windup { ..was, turns: was.turns - 1 }
    event = @note(0, actor, if cast.turns > 0 { :kept_casting(cast) } else { :used(use_of(cast)) })
    @hold_or_release(actor, cast, event)
  } else {
    @note(0, actor, if @players[actor].is_asleep() { :slept } else { :passed })
  }
}

fn use_of(cast: Windup) -> Use { Use { ability: cast.ability, target: cast.target } }

fn Referee.hold_or_release(edit self, user: Name, cast: Windup, event: Size) {
  @players[user].casting = cast
  if cast.turns > 0 { return }

  deed = Deed { user, target: cast.target, event }
  steps = @ability(cast.ability).steps
  if not @has_lost_target(cast) {
    reached = @standing().filter(name => steps.any(step => @reaches(deed, step.to, name)))
    stirs = reached.map(subject => Stir { trigger: :targeted, subject, instigator: user, event })
    @react(@readiness(), stirs)
  }

  if @players[user].casting is none { return }
  @players[user].casting = none
  if @has_lost_target(cast) {
    @note(event, user, :fizzled(use_of(cast)))
  } else {
    @perform(steps, deed)
  }
}

fn Referee.has_lost_target(self, cast: Windup) -> Bool {
  cast.target is some(target) and not @is_standing(target)
}

fn Referee.reaches(self, deed: Deed, to: Recipient, name: Name) -> Bool {
  match to {
    :target => deed.target == name
    :user => deed.user == name
    :allies => @team(name) == @team(deed.user)
    :enemies => @team(name) != @team(deed.user)
  }
}

fn Referee.perform(edit self, steps: [Step], deed: Deed) {
  var told = List<List<Event>>()  // What each step did, leaving out the reactions to it.
  for at, step in steps {
    if not @is_standing(deed.user) and not deed.is_last_gasp { return }
    ready = @readiness()
    first = @events.size
    settled = copy @players
    for name in @standing() {
      if not @reaches(deed, step.to, name) { continue }
      if step.is_rider {
        mount = steps[..at].find_last_where(one => not one.is_rider) else panic("it came first")
        is_anyone_held = @players.keys().any(anyone => shows_hold(told[mount], anyone))
        if not (shows_hold(told[mount], name) or (step.to is :user and is_anyone_held)) { continue }
      }

      @land(step, name, deed, settled)
    }

    told.push(copy @events[first..])
    @react(ready, @stirs_since(first, deed.user))
  }
}

// Whether one step's events show that it took hold on a creature.
fn shows_hold(events: [Event], name: Name) -> Bool {
  changes = events.filter(event => event.creature == name).map(event => event.change)
  is_wholly_absorbed =
    changes.any(one => one is :absorbed(_)) and not changes.any(one => one is :hurt(_))
  not changes.is_empty()
    and not changes.any(one => one is :missed | :immune(_) | :unaffected)
    and not is_wholly_absorbed
}

fn Referee.stirs_since(self, first: Size, instigator: Name) -> List<Stir> {
  var stirs = List<Stir>()
  for event in first..@events.size {
    trigger: Trigger = match @events[event].change {
      :hurt(_) => :hurt
      :healed(_) => :healed
      :gained_charm(_) => :charmed
      :defeated => :defeated
      else => continue
    }

    stirs.push(Stir { trigger, subject: @events[event].creature, instigator, event })
  }

  stirs
}

// Lists what everyone could answer with, in the order that they would.
fn Referee.readiness(self, turn_end_of: Name? = none) -> List<Readiness> {
  var ready = List<Readiness>()
  for owner, player in @players {
    innate: List<Name> = if player.is_asleep() { [] } else { player.creature.reactions }
    stacks = player.order
      .filter(id => turn_end_of != owner or player.lineup.has(id))
      .flat_map(id => player.stacks.filter(stack => stack.id == id))
    for name in Set.of(innate + stacks.flat_map(stack => stack.charm.reactions)) {
      ready.push(Readiness {
        owner,
        reaction: @setup.reactions.first_where(one => one.name == name) else panic("it's unknown"),
        is_innate: innate.has(name),
        charms: stacks.filter(stack => stack.charm.reactions.has(name)).map(one => one.charm.name),
      })
    }
  }

  ready
}

fn Referee.react(edit self, ready: [Readiness], stirs: [Stir]) {
  // Which stir each one answers is settled before any of them fires.
  var waits = List<Wait>()
  for one in ready {
    stir = @stir_for(one, stirs) else continue
    is_spoken_for = @waiting.any(
      wait => wait.one.owner == one.owner and wait.one.reaction == one.reaction and @times(wait) > 0
    )
    if not is_spoken_for { waits.push(Wait { one, stir }) }
  }

  @waiting += waits.reversed()
  for _ in 0..waits.size {
    wait = @waiting.pop() else panic("it's still there")
    times = @times(wait)
    if times == 0 { continue }
    Wait { one, stir } = wait
    deed = Deed {
      user: one.owner,
      target: one.target(stir),
      event: @note(stir.event, one.owner, :reacted(Firing { reaction: one.reaction.name, times })),
      is_last_gasp: stir.trigger is :defeated and stir.subject == one.owner,
    }

    for _ in 0..times { @perform(one.reaction.steps, deed) }
  }
}

// How many times it would fire as things stand, which may be none.
fn Referee.times(self, wait: Wait) -> Int {
  Wait { one, stir } = wait
  if stir.trigger is :turn_ended and @is_over() { return 0 }
  if not @answers(one, stir) or @would_be_wasted(one, stir) { return 0 }
  one.charms.size + Int(one.is_innate and not @players[one.owner].is_asleep())
}

fn Referee.stir_for(self, one: Readiness, stirs: [Stir]) -> Stir? {
  fitting = stirs.filter(stir => @answers(one, stir))
  copy (fitting.filter(stir => @is_standing(one.target(stir))) + fitting).first()
}

fn Referee.would_be_wasted(self, one: Readiness, stir: Stir) -> Bool {
  recipients = Set.of(one.reaction.steps.filter(step => not step.is_rider).map(step => step.to))
  recipients.keys() == [Recipient.target] and not @is_standing(one.target(stir))
}

fn Referee.answers(self, one: Readiness, stir: Stir) -> Bool {
  has_fired = @events.any(
    event => event.creature == one.owner
      and event.change is :reacted(firing)
      and firing.reaction == one.reaction.name
  )
  stir.trigger == one.reaction.trigger
    and @relations(one.owner, stir.subject).has(one.reaction.subject)
    and @relations(one.owner, stir.instigator).has(one.reaction.instigator)
    and (@is_standing(one.owner) or (stir.trigger is :defeated and stir.subject == one.owner))
    and not has_fired
}

// Lists all that another creature is to a reaction's owner.
fn Referee.relations(self, owner: Name, other: Name) -> List<Relation> {
  if other == owner { return [:itself, :ally, :anyone] }
  if @team(other) == @team(owner) { [:ally, :other_ally, :anyone] } else { [:enemy, :anyone] }
}

// `settled` has everyone as they were before the step landed on anyone.
fn Referee.land(edit self, step: Step, name: Name, deed: Deed, settled: Map<Name, Player>) {
  cause = deed.event
  if @misses(step.miss_percent) {
    @note(cause, name, :missed)
    return
  }

  for immunity in settled[name].immunities() {
    is_met = match step.effect {
      :damage(_) => step.damage_kind is some(kind) and immunity.damage_kind == kind
      :apply(named) => immunity.charm == named.charm
      else => false
    }

    if is_met {
      @note(cause, name, :immune(immunity))
      return
    }
  }

  was = copy @players[name]
  match step.effect {
    :damage(dice) => {
      roll = @roll(dice)
      dealt_percent = if name == deed.user {
        100
      } else {
        percentage(settled[deed.user].damage_dealt(), step)
      }

      taken_percent = percentage(settled[name].damage_taken(), step)
      damage = roll * dealt_percent * taken_percent / 100 / 100
      blow = Blow { damage_kind: step.damage_kind, roll, dealt_percent, taken_percent, damage }
      if (dealt_percent, taken_percent) != (100, 100) { @note(cause, name, :modified(blow)) }
      @damage(name, blow, cause)
    }
    :heal(dice) => {
      left = min(was.health + @roll(dice), was.creature.health)
      @players[name].health = left
      amount = left - was.health
      if amount > 0 { @note(cause, name, :healed(Difference { amount, left })) }
    }
    :restore_mana(dice) => {
      left = min(was.mana + @roll(dice), was.creature.mana)
      @players[name].mana = left
      amount = left - was.mana
      if amount > 0 {
        @note(cause, name, :regained_mana(Difference { amount, left }))
      }
    }
    :apply(named) => @apply(name, named.charm, cause)
    :dispel(named) => for stack in was.stacks {
      if stack.charm.name == named.charm { @lose(name, stack, :dispelled, cause) }
    }
    :interrupt => @interrupt(name, cause)
  }

  if @players[name] == was { @note(cause, name, :unaffected) }
}

fn Referee.misses(edit self, percent: Int) -> Bool {
  if percent == 0 { return false }
  percent > match @luck {
    :real => @rng.below(100)
    :low => 0
    :average => 50
    :high => 99
  }
}

fn Referee.roll(edit self, dice: Dice) -> Int {
  var halves = 0
  for _ in 0..dice.count {
    halves += match @luck {
      :real => 2 * (@rng.below(dice.sides) + 1)
      :low => 2
      :average => 1 + Int(dice.sides)
      :high => 2 * Int(dice.sides)
    }
  }

  halves / 2 + dice.plus
}

fn passes_by(blow: Blow, charm: Charm) -> Bool {
  charm.threshold > 1 and blow.roll * blow.dealt_percent < charm.threshold * 100
}

fn Referee.damage(edit self, name: Name, blow: Blow, cause: Size) {
  damage_kind = blow.damage_kind
  var rest = blow.damage
  for stack in copy @players[name].stacks {
    if passes_by(blow, stack.charm) { continue }
    amount = min(rest, stack.shield)
    if amount == 0 { continue }
    rest -= amount
    left = stack.shield - amount
    for edit own in @players[name].stacks {
      if own.id == stack.id { own.shield = left }
    }

    absorption = Absorption { charm: stack.charm.name, stack: stack.id, amount, left, damage_kind }
    event = @note(cause, name, :absorbed(absorption))
    if left == 0 { @lose(name, stack, :used_up, event) }
  }

  if rest == 0 { return }
  had = @players[name].health
  left = max(0, had - rest)
  @players[name].health = left
  wound = @note(cause, name, :hurt(Wound { amount: had - left, left, damage_kind }))
  if left == 0 {
    defeat = @note(wound, name, :defeated)
    @interrupt(name, defeat)
    for stack in copy @players[name].stacks { @lose(name, stack, :defeated, defeat) }
  }

  for stack in copy @players[name].stacks {
    if stack.charm.breaks_on_damage { @lose(name, stack, :broken, wound) }
  }
}

fn Referee.apply(edit self, name: Name, charm_name: Name, cause: Size) {
  charm = @setup.charms.first_where(one => one.name == charm_name) else panic("an unknown charm")
  others = @players[name].stacks.filter(stack => stack.charm == charm)
  @players[name].stacks_gained += 1
  id = @players[name].stacks_gained
  var place = @players[name].order.size
  if others.size == charm.max_stacks {
    place = @players[name].order.find(others[0].id) else panic("each stack has a place")
    @lose(name, others[0], :replaced, cause)
    if @players[name].lineup.find(others[0].id) is some(at) { @players[name].lineup[at] = id }
  }

  @players[name].order.insert(place, id)
  @players[name].stacks.push(Borne { charm, id, turns_left: charm.turns, shield: charm.shield })
  gain = Gain { charm: charm.name, stack: id, turns: charm.turns }
  event = @note(cause, name, :gained_charm(gain))
  if charm.sleeps { @interrupt(name, event) }
}

fn Referee.lose(edit self, name: Name, stack: Borne, ending: Ending, cause: Size) {
  @players[name].stacks.retain(own => own.id != stack.id)
  @players[name].order.retain(id => id != stack.id)
  @note(cause, name, :lost_charm(Loss { charm: stack.charm.name, stack: stack.id, ending }))
  is_last = not @players[name].stacks.any(own => own.charm == stack.charm)
  if ending is :dispelled | :broken or (ending is :used_up and is_last) {
    for edit wait in @waiting {
      if wait.one.owner == name { wait.one.charms.retain(charm => charm != stack.charm.name) }
    }
  }
}

fn Referee.interrupt(edit self, name: Name, cause: Size) {
  if @players[name].casting is some(cast) { @note(cause, name, :interrupted(use_of(cast))) }
  @players[name].casting = none
}
