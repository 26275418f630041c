// Which reactions each creature has at one moment, and from how many stacks.

import ./fighter { Fighter }
import ./rules { Name, are_distinct }

// A reaction that a creature has, by nature or from some stacks of its charms.
pub data Holding { owner: Size, reaction: Name, is_innate: Bool, shares: List<Share> }

// Some of a holding's stacks, which are all of one charm.
pub data Share { charm: Name, stacks: Size }

fn Holding.add_stack(edit self, charm: Name) {
  claim identical(self, Holding { ..old self, shares: @shares })
  claim every gone: [Name] {
    @stacks(gone) == (old self).stacks(gone) + Int(not gone.has(charm))
  }

  if @shares.last() is some(share) and share.charm == charm {
    @shares[@shares.size - 1].stacks += 1
  } else {
    @shares.push(Share { charm, stacks: 1 })
  }
}

// The reactions that one stack gives. A lower rank goes first.
type Source { rank: Int, charm: read Name, reactions: [Name] }

// Lists everyone's reactions in the order that they fire: by the roster, and for each creature its
// innate ones first, and then those of its charms, by their stacks' ranks. At the end of a
// creature's turn, `turn_end_of` is that creature, whose new stacks sit out.
pub fn holdings(fighters: [Fighter], turn_end_of: Size?) -> List<Holding> {
  claim every holding in result {
    holding.owner < fighters.size
      and is_held(holding, fighters[holding.owner], turn_end_of == holding.owner)
  }

  claim every owner, fighter in fighters { lists_all(result, owner, fighter, turn_end_of == owner) }

  claim is_in_firing_order(result)

  var held = List<Holding>()
  for owner, fighter in fighters {
    add_holdings(edit held, owner, fighter, turn_end_of == owner)
  }

  held
}

fn sources_of(fighter: Fighter, is_own_turn_end: Bool) -> List<Source> {
  claim every source in result { are_distinct(source.reactions) }
  claim every reaction: Name {
    every gone: [Name] {
      sources_giving(result, reaction, gone)
        == stacks_giving(fighter, reaction, is_own_turn_end, gone)
    }
  }

  var sources = fighter.stacks.map(stack => Source {
    rank: stack.rank,
    charm: stack.charm.name,
    reactions: if is_own_turn_end and not fighter.reacts_at_turn_end(stack) {
      []
    } else {
      stack.charm.reactions[..]
    },
  })

  sources.sort_by(source => source.rank)
  sources
}

fn add_holdings(edit held: List<Holding>, owner: Size, fighter: Fighter, is_own_turn_end: Bool) {
  proved require every holding in held { holding.owner < owner }
  proved require is_in_firing_order(held)

  claim held.size >= old held.size and every at, holding in old held { held[at] == holding }
  claim every at in old held.size..held.size {
    held[at].owner == owner and is_held(held[at], fighter, is_own_turn_end)
  }

  claim lists_all(held, owner, fighter, is_own_turn_end)
  claim is_in_firing_order(held)

  first = held.size
  if not fighter.is_asleep() {
    for reaction in fighter.creature.reactions {
      held.push(Holding { owner, reaction, is_innate: true, shares: [] })
    }
  }

  sources = sources_of(fighter, is_own_turn_end)
  for done, source in sources {
    for next, reaction in source.reactions {
      invariant is_in_firing_order(held)
      invariant every at in first..held.size {
        held[at].owner == owner
          and held[at].is_innate == has_by_nature(fighter, held[at].reaction)
          and every gone: [Name] {
            held[at].stacks(gone)
              == sources_giving(sources[..done], held[at].reaction, gone) + Int(
                source.reactions[..next].has(held[at].reaction) and not gone.has(source.charm)
              )
          }
      }

      invariant every name: Name {
        if has_by_nature(fighter, name)
            or sources_giving(sources[..done], name, []) > 0
            or source.reactions[..next].has(name) {
          any at in first..held.size { held[at].reaction == name }
        }
      }

      if held[first..].find_where(holding => holding.reaction == reaction) is some(at) {
        held[first + at].add_stack(source.charm)
      } else {
        share = Share { charm: source.charm, stacks: 1 }
        held.push(Holding { owner, reaction, is_innate: false, shares: [share] })
      }
    }
  }
}

pub spec fn is_held(holding: Holding, fighter: Fighter, is_own_turn_end: Bool) -> Bool {
  holding.is_innate == has_by_nature(fighter, holding.reaction) and every gone: [Name] {
    holding.stacks(gone) == stacks_giving(fighter, holding.reaction, is_own_turn_end, gone)
  }
}

// Here and below, the stacks of the charms that are `gone` don't count.
pub spec fn Holding.stacks(self, gone: [Name]) -> Int {
  @shares.sum(share => if gone.has(share.charm) { 0 } else { share.stacks })
}

pub spec fn lists_all(
  held: [Holding],
  owner: Int,
  fighter: Fighter,
  is_own_turn_end: Bool,
) -> Bool {
  every reaction: Name {
    if has_by_nature(fighter, reaction)
        or stacks_giving(fighter, reaction, is_own_turn_end, []) > 0 {
      any holding in held { holding.owner == owner and holding.reaction == reaction }
    }
  }
}

// They go by the roster, each creature's innate ones first, and none is listed twice.
spec fn is_in_firing_order(held: [Holding]) -> Bool {
  every later in 0..held.size {
    every earlier in 0..later {
      held[earlier].owner < held[later].owner
        or (held[earlier].owner == held[later].owner
          and held[earlier].reaction != held[later].reaction
          and (held[earlier].is_innate or not held[later].is_innate))
    }
  }
}

pub spec fn has_by_nature(fighter: Fighter, reaction: Name) -> Bool {
  fighter.creature.reactions.has(reaction)
    and every stack in fighter.stacks { not stack.charm.sleeps }
}

pub spec fn stacks_giving(
  fighter: Fighter,
  reaction: Name,
  is_own_turn_end: Bool,
  gone: [Name],
) -> Int {
  fighter.stacks.count(
    stack => stack.charm.reactions.has(reaction)
      and not gone.has(stack.charm.name)
      and (not is_own_turn_end or stack.gained_on_turn < fighter.turns_begun or stack.is_stand_in)
  )
}

spec fn sources_giving(sources: [Source], reaction: Name, gone: [Name]) -> Int {
  sources.count(source => source.reactions.has(reaction) and not gone.has(source.charm))
}
