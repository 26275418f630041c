// Which reactions each creature has at one moment, and from how many stacks.

import ./fighter { Fighter, Stack }
import ./rules { Name, are_distinct }

// A reaction that a creature has, by nature or from some stacks of its charms.
pub data Holding { owner: Size, reaction: Name, is_innate: Bool, stacks: Size }

// Lists everyone's reactions in the order that they fire: by the roster, and for each creature its
// innate ones first, and then those of its charms, oldest first. At the end of its own turn, a
// stack that was renewed in that turn takes the old one's place.
pub fn holdings(fighters: [Fighter], ending_turn_of: Size?) -> List<Holding> {
  claim every holding in result {
    holding.owner < fighters.size
      and is_held(
        holding,
        fighters[holding.owner],
        ready_stacks(fighters[holding.owner], ending_turn_of == holding.owner),
      )
  }

  claim every owner, fighter in fighters {
    lists_all(result, owner, fighter, ready_stacks(fighter, ending_turn_of == owner))
  }

  claim is_in_firing_order(result)

  var held = List<Holding>()
  for owner, fighter in fighters {
    if ending_turn_of == owner {
      add_holdings(edit held, owner, fighter, fighter.ending_stacks())
    } else {
      add_holdings(edit held, owner, fighter, fighter.stacks)
    }
  }

  held
}

fn add_holdings(edit held: List<Holding>, owner: Size, fighter: Fighter, stacks: [Stack]) {
  proved require every stack in stacks { are_distinct(stack.charm.reactions) }
  proved require every holding in held { holding.owner < owner }
  proved require is_in_firing_order(held)

  claim held.size >= old held.size and every at, holding in old held { held[at] == holding }
  claim every at in old held.size..held.size {
    held[at].owner == owner and is_held(held[at], fighter, stacks)
  }

  claim lists_all(held, owner, fighter, stacks)
  claim is_in_firing_order(held)

  first = held.size
  if not fighter.is_asleep() {
    for reaction in fighter.creature.reactions {
      held.push(Holding { owner, reaction, is_innate: true, stacks: 0 })
    }
  }

  for done, stack in stacks {
    for next, reaction in stack.charm.reactions {
      invariant is_in_firing_order(held)
      invariant every at in first..held.size {
        held[at].owner == owner
          and held[at].is_innate == has_by_nature(fighter, held[at].reaction)
          and held[at].stacks
            == stacks[..done].count(one => gives(one, held[at].reaction))
              + Int(stack.charm.reactions[..next].has(held[at].reaction))
      }

      invariant every name: Name {
        if has_by_nature(fighter, name)
            or stacks[..done].count(one => gives(one, name)) > 0
            or stack.charm.reactions[..next].has(name) {
          any at in first..held.size { held[at].reaction == name }
        }
      }

      if held[first..].find_where(holding => holding.reaction == reaction) is some(at) {
        held[first + at].stacks += 1
      } else {
        held.push(Holding { owner, reaction, is_innate: false, stacks: 1 })
      }
    }
  }
}

pub spec fn is_held(holding: Holding, fighter: Fighter, stacks: [Stack]) -> Bool {
  holding.is_innate == has_by_nature(fighter, holding.reaction)
    and holding.stacks == stacks.count(stack => gives(stack, holding.reaction))
}

pub spec fn lists_all(held: [Holding], owner: Int, fighter: Fighter, stacks: [Stack]) -> Bool {
  every reaction: Name {
    if has_by_nature(fighter, reaction) or stacks.count(stack => gives(stack, reaction)) > 0 {
      any holding in held { holding.owner == owner and holding.reaction == reaction }
    }
  }
}

// They go by the roster, each creature's innate ones first, and none is listed twice.
spec fn is_in_firing_order(held: [Holding]) -> Bool {
  every later in 0..held.size {
    every earlier in 0..later {
      held[earlier].owner < held[later].owner
        or (held[earlier].owner == held[later].owner
          and held[earlier].reaction != held[later].reaction
          and (held[earlier].is_innate or not held[later].is_innate))
    }
  }
}

pub spec fn has_by_nature(fighter: Fighter, reaction: Name) -> Bool {
  fighter.creature.reactions.has(reaction)
    and every stack in fighter.stacks { not stack.charm.sleeps }
}

pub spec fn stacks_giving(fighter: Fighter, reaction: Name, is_ending_turn: Bool) -> Int {
  ready_stacks(fighter, is_ending_turn).count(stack => gives(stack, reaction))
}

spec fn ready_stacks(fighter: Fighter, is_ending_turn: Bool) -> [Stack] {
  if is_ending_turn {
    fighter.stacks.filter(
      stack => stack.gained_on_turn < fighter.turns_begun or stack.inherited_rank is not none
    )
  } else {
    fighter.stacks
  }
}

spec fn gives(stack: Stack, reaction: Name) -> Bool { stack.charm.reactions.has(reaction) }
