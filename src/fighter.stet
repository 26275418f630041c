// One creature's state in a battle. Its methods write each change in the account as they make it,
// and nothing else can change it.

import ./account {
  Absorption, Account, Difference, Ending, EventId, Gain, Loss, Use, Windup, Wound, Event,
  is_cut_short, turn_start,
}
import ./causes { shows_only }
import ./landings { lands_nothing, lands_once }
import ./ledger { Measure, is_booked, net_gain }
import ./rules { Amount, Charm, Creature, Name, Rules, are_distinct }
import ./timeline { Pace }

// However many charms stack up, a creature is neither frozen nor infinitely fast.
const slowest_percent = 10
const fastest_percent = 1000

// One application of a charm. It's timed by its bearer's count of turns, and not by the clock, so
// speed has no say in how many turns it lasts. The turn in which it's gained doesn't count.
pub data Stack {
  id: Int,
  charm: Frozen<Charm>,
  gained_on_turn: Int,
  rank: Int,  // A lower rank reacts first. It's the id, or the rank of the stack that it replaced.
  is_stand_in: Bool,  // It replaced a stack that would have reacted to the turn's end.
  shield: Amount,
}

fn Stack.meets(self, weight: Size) -> Bool { @shield > 0 and weight >= @charm.threshold }

// An ability that has been paid for, and hasn't landed yet. The target is a place in the roster.
pub data Cast { use: Use, target: Size?, turns_left: Amount }

pub fn Cast.windup(self) -> Windup {
  Windup { ability: @use.ability, target: @use.target, turns: @turns_left }
}

pub type Fighter {
  pub readonly creature: Creature,
  pub readonly health: Amount,
  pub readonly mana: Amount,
  pub readonly turns_begun: Int = 0,
  pub readonly stacks: List<Stack> = [],  // The oldest is first.
  pub readonly stacks_gained: Int = 0,
  pub readonly cast: Cast? = none,
}
  claim @health <= @creature.health and @mana <= @creature.mana
  claim every stack in @stacks { stack.gained_on_turn <= @turns_begun }
  claim are_distinct(@creature.reactions)
  claim every stack in @stacks { are_distinct(stack.charm.reactions) }

  // No two stacks share an id, so a new one replaces just one.
  claim every stack in @stacks { stack.rank <= stack.id <= @stacks_gained }
  claim every later in 0..@stacks.size {
    every earlier in 0..later { @stacks[earlier].id < @stacks[later].id }
  }

pub fn Fighter.new(creature: Creature) -> Fighter {
  proved require are_distinct(creature.reactions)

  Fighter { creature, health: creature.health, mana: creature.mana }
}

pub fn Fighter.is_standing(self) -> Bool { @health > 0 }

pub fn Fighter.is_asleep(self) -> Bool { @stacks.any(stack => stack.charm.sleeps) }

pub fn Fighter.is_ally_of(self, other: Fighter) -> Bool { @creature.team == other.creature.team }

pub fn Fighter.is_immune_to_kind(self, damage_kind: Name) -> Bool {
  @creature.immune_to_kinds.has(damage_kind)
    or @stacks.any(stack => stack.charm.immune_to_kinds.has(damage_kind))
}

pub fn Fighter.is_immune_to_charm(self, charm: Name) -> Bool {
  @creature.immune_to_charms.has(charm)
    or @stacks.any(stack => stack.charm.immune_to_charms.has(charm))
}

pub fn Fighter.speed_percent(self) -> Int {
  (100 + @stacks.sum(stack => stack.charm.speed_percent)).clamp(slowest_percent, fastest_percent)
}

pub fn Fighter.pace(self) -> Pace? {
  claim result == @rightful_pace()

  if @is_standing() { @creature.speed * @speed_percent() } else { none }
}

// Returns how many more turns the bearer will begin with this stack.
pub fn Fighter.turns_left(self, stack: Stack) -> Int {
  claim result == @turns_to_go(stack)

  stack.charm.turns - (@turns_begun - stack.gained_on_turn)
}

// Whether a stack reacts to the end of its bearer's turn that's under way. One that sits that out
// has all of its other effects at once, so it still shields, say, and answers a wound.
pub fn Fighter.reacts_at_turn_end(self, stack: Stack) -> Bool {
  stack.gained_on_turn < @turns_begun or stack.is_stand_in
}

pub fn Fighter.begin_turn(edit self) { @turns_begun += 1 }

pub fn Fighter.end_turn(edit self, cause: EventId, edit account: Account) {
  claim is_booked(self, account, old self, old account)
  claim identical(self, Fighter { ..old self, stacks: @stacks })
  claim @stacks == (old @stacks).filter(stack => @turns_to_go(stack) >= 1)
  claim lands_nothing(account, old account)
  claim account.extends(old account)
  claim every id in old account.events.size..account.events.size {
    any stack in old @stacks { account.events[id] == @loss_of(stack, :expired, cause) }
  }

  turn = @turns_begun
  @end_stacks(
    stack => turn - stack.gained_on_turn >= stack.charm.turns,
    :expired,
    cause,
    edit account,
  )
}

pub fn Fighter.begin_cast(edit self, cast: Cast, cost: Amount, edit account: Account) -> EventId {
  require cost <= @mana

  claim is_booked(self, account, old self, old account)

  @cast = cast
  event = account.record(
    turn_start,
    @creature.name,
    if cast.turns_left == 0 { :used(cast.use) } else { :began_casting(cast.windup()) },
  )
  if cost > 0 {
    @mana -= cost
    account.record(event, @creature.name, :spent_mana(Difference { amount: cost, left: @mana }))
  }

  event
}

pub fn Fighter.continue_cast(edit self, edit account: Account) -> EventId {
  claim is_booked(self, account, old self, old account)

  edit cast = @cast else panic("the fighter is casting")
  cast.turns_left -= 1
  account.record(
    turn_start,
    @creature.name,
    if cast.turns_left == 0 { :used(cast.use) } else { :kept_casting(cast.windup()) },
  )
}

// From here on, the ability can't be interrupted.
pub fn Fighter.finish_cast(edit self) { @cast = none }

// The ability's cost isn't given back.
pub fn Fighter.interrupt(edit self, cause: EventId, edit account: Account) {
  claim is_booked(self, account, old self, old account)

  cast = @cast.take() else return
  account.record(cause, @creature.name, :interrupted(cast.use))
}

pub fn Fighter.restore_mana(edit self, offered: Size, cause: EventId, edit account: Account) {
  claim @mana == min(old @mana + offered, @creature.mana)
  claim is_booked(self, account, old self, old account)

  amount = min(offered, @creature.mana - @mana)
  if amount == 0 { return }
  @mana += amount
  account.record(cause, @creature.name, :regained_mana(Difference { amount, left: @mana }))
}

pub fn Fighter.heal(edit self, offered: Size, cause: EventId, edit account: Account) {
  require @is_standing()

  claim @health == min(old @health + offered, @creature.health)
  claim is_booked(self, account, old self, old account)

  amount = min(offered, @creature.health - @health)
  if amount == 0 { return }
  @health += amount
  account.record(cause, @creature.name, :healed(Difference { amount, left: @health }))
}

pub fn Fighter.take_damage(
  edit self,
  damage: Size,
  weight: Size,
  damage_kind: Name?,
  cause: EventId,
  edit account: Account,
) {
  // Only this takes health or spends shields, so none is ever lost to a kind that it's immune to.
  proved require not @ignores_kind(damage_kind)

  claim @health == max(0, old @health - max(0, damage - (old self).shielding(weight)))
  claim @spares_shields(old self, weight)
  claim shows_only(:damage(damage_kind), cause, account, old account)
  claim lands_once(cause, @creature.name, account, old account)
  claim @follows(old self, account, old account)

  amount = min(@absorb(damage, weight, damage_kind, cause, edit account), @health)
  if amount == 0 { return }
  @health -= amount
  wound = account.record(cause, @creature.name, :hurt(Wound { amount, left: @health, damage_kind }))
  prove @follows(old self, account, old account)
  if @is_standing() {
    @end_stacks(stack => stack.charm.breaks_on_damage, :broken, wound, edit account)
  } else {
    defeat = account.record(wound, @creature.name, :defeated)
    @interrupt(defeat, edit account)
    prove @follows(old self, account, old account)
    @end_stacks(_ => true, :defeated, defeat, edit account)
  }
}

// Spends the shields that a blow of this weight meets, oldest first, and returns the damage that
// gets through them.
fn Fighter.absorb(
  edit self,
  damage: Size,
  weight: Size,
  damage_kind: Name?,
  cause: EventId,
  edit account: Account,
) -> Size {
  // No shield is spent, or ends, but by absorbing that much.
  claim result == max(0, damage - (old self).shielding(weight))
  claim @shielding(weight) == (old self).shielding(weight) - (damage - result)
    and @health == old @health
  claim @passed_by(weight) == (old self).passed_by(weight)
  claim shows_only(:damage(damage_kind), cause, account, old account)
  claim lands_nothing(account, old account)
  claim @follows(old self, account, old account)

  var rest = damage
  while rest > 0 and @stacks.find_where(stack => stack.meets(weight)) is some(at) {
    decreases rest
    invariant rest <= damage
      and @shielding(weight) == (old self).shielding(weight) - (damage - rest)
    invariant @passed_by(weight) == (old self).passed_by(weight)
    invariant is_booked(self, account, old self, old account)
    invariant @keeps_turn_end_stacks(old self, account, old account)

    amount = min(rest, @stacks[at].shield)
    rest -= amount
    @stacks[at].shield -= amount
    Stack { id, charm, shield, .. } = @stacks[at]
    absorption = Absorption { charm: charm.name, stack: id, amount, left: shield, damage_kind }
    event = account.record(cause, @creature.name, :absorbed(absorption))
    prove is_booked(self, account, old self, old account)
    prove @keeps_turn_end_stacks(old self, account, old account)
    if shield == 0 {
      spec before = @stacks
      @end_stacks(stack => stack.id == id, :used_up, event, edit account)
      prove @stacks == before[..at] + before[at + 1..]
    }
  }

  rest
}

// A new stack sits out the end of a turn that its bearer has begun. That turn isn't one of those
// that it lasts, so a poison of three turns would hurt four times. But at the charm's limit it
// replaces the oldest, and reacts if and when that one would have.
pub fn Fighter.gain(edit self, charm: Frozen<Charm>, cause: EventId, edit account: Account) {
  require @is_standing()
  proved require are_distinct(charm.reactions)
  proved require not @ignores_charm(charm.name)  // Only this adds a stack.

  // A stack is only replaced at its charm's limit, and then it's the oldest.
  spec alike = (old @stacks).filter(stack => stack.charm.name == charm.name)
  claim every stack in old @stacks {
    @stacks.has(stack) == not (alike.size >= charm.max_stacks and stack == alike[0])
  }

  // The new stack takes that one's place in the order of reactions, or else goes last.
  claim @stacks.last() is some(newest)
    and if alike.size >= charm.max_stacks {
      newest.rank == alike[0].rank
    } else {
      every stack in old @stacks { stack.rank < newest.rank }
    }

  claim @stacks.last() is some(newest) and newest.charm == charm and newest.shield == charm.shield
  claim @stacks_gained > old @stacks_gained and account.events.size > old account.events.size
  claim @health == old @health
  claim shows_only(:apply(charm.name), cause, account, old account)
  claim lands_once(cause, @creature.name, account, old account)
  claim @follows(old self, account, old account)

  var rank = @stacks_gained + 1, is_stand_in = false
  if @stacks.count(stack => stack.charm.name == charm.name) >= charm.max_stacks {
    oldest = @stacks.find_where(stack => stack.charm.name == charm.name)
      else panic("a charm's limit is at least 1")
    id = @stacks[oldest].id
    rank = @stacks[oldest].rank
    is_stand_in = @reacts_at_turn_end(@stacks[oldest])
    spec before = @stacks
    @end_stacks(stack => stack.id == id, :replaced, cause, edit account)
    prove @stacks == before[..oldest] + before[oldest + 1..] by { removes_one(before, oldest) }
  }

  spec with_room = self
  spec so_far = account
  prove is_booked(self, account, old self, old account)
  @stacks_gained += 1
  @stacks.push(Stack {
    id: @stacks_gained,
    charm,
    gained_on_turn: @turns_begun,
    rank,
    is_stand_in,
    shield: charm.shield,
  })

  gain = Gain { charm: charm.name, stack: @stacks_gained, turns: charm.turns }
  event = account.record(cause, @creature.name, :gained_charm(gain))
  prove is_booked(self, account, with_room, so_far)
  prove is_booked(self, account, old self, old account)
  prove every name: Name { @turn_end_stacks(name) == (old self).turn_end_stacks(name) }
  if charm.sleeps { @interrupt(event, edit account) }
}

pub fn Fighter.dispel(edit self, charm: Name, cause: EventId, edit account: Account) {
  claim @stacks == (old @stacks).filter(stack => stack.charm.name != charm)
  claim identical(self, old self) == (account.events.size == old account.events.size)
  claim @health == old @health
  claim shows_only(:dispel(charm), cause, account, old account)
  claim lands_nothing(account, old account)
  claim @follows(old self, account, old account)

  @end_stacks(stack => stack.charm.name == charm, :dispelled, cause, edit account)
}

// This is the only way that a stack ends, so the account always says why.
fn Fighter.end_stacks(
  edit self,
  should_end: pure fn(Stack) -> Bool,
  ending: Ending,
  cause: EventId,
  edit account: Account,
) {
  claim is_booked(self, account, old self, old account)
  claim identical(self, Fighter { ..old self, stacks: @stacks })
  claim @stacks == (old @stacks).filter(stack => not should_end(stack))
  claim lands_nothing(account, old account)
  claim account.events.size
    == old account.events.size + (old @stacks).count(stack => should_end(stack))
  claim every id in old account.events.size..account.events.size {
    any stack in old @stacks {
      should_end(stack) and account.events[id] == @loss_of(stack, ending, cause)
    }
  }

  claim account.extends(old account) and identical(account.fired, old account.fired)
  claim every stack in old @stacks {
    if should_end(stack)
        and ending is not :expired
        and (ending is not :broken or stack.charm.breaks_on_damage) {
      is_cut_short(account.events, @creature.name, stack.id, stack.charm)
    }
  }

  claim if ending is not :replaced { @keeps_turn_end_stacks(old self, account, old account) }
  claim every creature: Name {
    every charm: Name {
      account.losses(creature, charm) >= (old account).losses(creature, charm)
    }
  }

  for at, stack in @stacks {
    invariant every creature: Name {
      every measure: Measure {
        net_gain(old account.events, creature, measure)
            - net_gain(account.events, creature, measure)
          == if creature == @creature.name and measure is :stack(charm, id) {
            @stacks[..at].count(one => should_end(one) and one.id == id and one.charm.name == charm)
          } else {
            0
          }
      }
    }

    invariant every creature: Name {
      every charm: Name {
        account.losses(creature, charm) - (old account).losses(creature, charm)
          == if creature == @creature.name and ending is not :replaced {
            @stacks[..at].count(one => should_end(one) and one.charm.name == charm)
          } else {
            0
          }
      }
    }

    if not should_end(stack) { continue }
    loss = Loss { charm: stack.charm.name, stack: stack.id, ending }
    account.record(cause, @creature.name, :lost_charm(loss))
  }

  @stacks.retain(stack => not should_end(stack))
}

// A battle is over when no two standing creatures are enemies.
pub fn is_decided(fighters: [Fighter]) -> Bool {
  claim result == has_no_enemies(fighters)

  survivor = fighters.first_where(fighter => fighter.is_standing()) else return true
  fighters.all(fighter => not fighter.is_standing() or fighter.is_ally_of(survivor))
}

// The rest is what the claims say about fighters: who stands, their speed, how long their stacks
// last, which of those react to a turn's end, their immunities and their shields.

pub spec fn names_of(fighters: [Fighter]) -> [Name] {
  fighters.map(fighter => fighter.creature.name)
}

pub spec fn has_no_enemies(fighters: [Fighter]) -> Bool {
  every a in fighters {
    every b in fighters {
      a.health == 0 or b.health == 0 or a.creature.team == b.creature.team
    }
  }
}

pub spec fn stay_defeated(before: [Fighter], after: [Fighter]) -> Bool {
  after.size == before.size
    and every place, was in before { was.health > 0 or after[place].health == 0 }
}

// The other claims read a stack's own charm, so that has to be the one in the rules.
pub spec fn bear_true_charms(rules: Rules, fighters: [Fighter]) -> Bool {
  every fighter in fighters {
    every stack in fighter.stacks { rules.charms.get(stack.charm.name) == stack.charm }
  }
}

pub spec fn Fighter.rightful_pace(self) -> Pace? {
  if @health == 0 { return none }
  @creature.speed * max(10, min(1000, 100 + @stacks.sum(stack => stack.charm.speed_percent)))
}

spec fn Fighter.loss_of(self, stack: Stack, ending: Ending, cause: EventId) -> Event {
  Event {
    cause,
    creature: @creature.name,
    change: :lost_charm(Loss { charm: stack.charm.name, stack: stack.id, ending }),
  }
}

pub spec fn Fighter.bears(self, stack: Stack) -> Bool {
  any own in @stacks {
    own.id == stack.id and own.gained_on_turn == stack.gained_on_turn and own.charm == stack.charm
  }
}

// All that has to hold when a step lands on a fighter.
pub spec fn Fighter.follows(self, before: Fighter, account: Account, earlier: Account) -> Bool {
  account.extends(earlier)
    and account.only_tells_of(@creature.name, earlier)
    and identical(account.fired, earlier.fired)
    and is_booked(self, account, before, earlier)
    and @keeps_timers(before, account.events)
    and @keeps_turn_end_stacks(before, account, earlier)
}

// Within a turn, no stack's timer moves, and no stack goes unless the events say why.
pub spec fn Fighter.keeps_timers(self, before: Fighter, events: [Event]) -> Bool {
  @creature == before.creature
    and @turns_begun == before.turns_begun
    and @stacks_gained >= before.stacks_gained
    and (every stack in @stacks {
      before.bears(stack)
        or (stack.id > before.stacks_gained and stack.gained_on_turn == @turns_begun)
    })
    and (every stack in before.stacks {
      @bears(stack) or is_cut_short(events, @creature.name, stack.id, stack.charm)
    })
}

// Within a turn, no charm gains a stack that will react to its end. It loses at most one for each
// loss in the account, and none by being renewed.
pub spec fn Fighter.keeps_turn_end_stacks(
  self,
  before: Fighter,
  account: Account,
  earlier: Account,
) -> Bool {
  every charm: Name {
    0
      <= before.turn_end_stacks(charm) - @turn_end_stacks(charm)
      <= account.losses(@creature.name, charm) - earlier.losses(@creature.name, charm)
  }
}

pub spec fn Fighter.ignores_kind(self, damage_kind: Name?) -> Bool {
  (any kind in @creature.immune_to_kinds { damage_kind == kind }) or any stack in @stacks {
    any kind in stack.charm.immune_to_kinds { damage_kind == kind }
  }
}

pub spec fn Fighter.ignores_charm(self, name: Name) -> Bool {
  (any charm in @creature.immune_to_charms { charm == name }) or any stack in @stacks {
    any charm in stack.charm.immune_to_charms { charm == name }
  }
}

// How much its shields can absorb of a blow of that weight.
pub spec fn Fighter.shielding(self, weight: Int) -> Int {
  @stacks.sum(stack => if weight < stack.charm.threshold { 0 } else { stack.shield })
}

spec fn Fighter.passed_by(self, weight: Int) -> [Stack] {
  @stacks.filter(stack => weight < stack.charm.threshold)
}

// Each stack that a blow of that weight passed by is just as it was, unless the wound ended it.
pub spec fn Fighter.spares_shields(self, before: Fighter, weight: Int) -> Bool {
  every stack in before.passed_by(weight) {
    @stacks.has(stack)
      or (@health < before.health and (@health == 0 or stack.charm.breaks_on_damage))
  }
}

pub spec fn Fighter.turn_end_stacks(self, charm: Name) -> Int {
  @stacks.count(stack => stack.charm.name == charm and @reacts_at_turn_end(stack))
}

pub spec fn Fighter.turns_to_go(self, stack: Stack) -> Int {
  stack.gained_on_turn + stack.charm.turns - @turns_begun
}

pub spec fn Fighter.is_between_turns(self) -> Bool {
  every stack in @stacks { @turns_to_go(stack) >= 1 }
}

// What one turn does to a creature's stacks, where `own_turns` is 1 for its own turn and 0 for
// another's. Each stack is either new, with all of its turns to go, or has just that many fewer. A
// stack goes when it has none left, and no sooner unless the events say why.
pub spec fn Fighter.has_aged(self, before: Fighter, own_turns: Int, events: [Event]) -> Bool {
  @is_between_turns()
    and (every stack in @stacks {
      (stack.id > before.stacks_gained and @turns_to_go(stack) == stack.charm.turns)
        or any was in before.stacks {
          was.id == stack.id and @turns_to_go(stack) == before.turns_to_go(was) - own_turns
        }
    })
    and (every was in before.stacks {
      before.turns_to_go(was) == own_turns
        or @bears(was)
        or is_cut_short(events, @creature.name, was.id, was.charm)
    })
}

proof fn removes_one(stacks: [Stack], at: Int) {
  require 0 <= at < stacks.size
  require every place, stack in stacks { place == at or stack.id != stacks[at].id }

  claim stacks.filter(stack => not (stack.id == stacks[at].id)) == stacks[..at] + stacks[at + 1..]
}
