// Which reactions some cues set off, and which cue each of them answers.

import ./cues { Cue }
import ./fighter { Fighter }
import ./holdings { Holding }
import ./rules { Name, Reaction, Relation, Rules }
import ./scene { Scene }
import ./task { Task }

// Pairs each reaction that the cues set off with the one that it answers.
pub fn responses(scene: Scene, rules: Rules, take held: List<Holding>, cues: [Cue]) -> List<Task> {
  claim every task in result {
    task is :react(holding, cue)
      and (old held).has(holding)
      and cues.has(cue)
      and rules.reactions.get(holding.reaction)?.trigger == cue.trigger
  }

  claim every holding in old held {
    every cue in cues {
      if is_unused_match(rules, scene, cue, holding.owner, holding.reaction)
          and not is_silenced(scene.fighters, holding.owner, cue) {
        any task in result { task is :react(own, _) and own == holding }
      }
    }
  }

  var tasks = List<Task>()
  for holding in take held {
    cue = cue_to_answer(scene, holding, rules.reaction(holding.reaction), cues) else continue
    tasks.push(:react(holding, cue))
  }

  tasks
}

// Of the cues that set a reaction off, returns the first whose target stands, or else the first.
fn cue_to_answer(scene: Scene, holding: Holding, reaction: Reaction, cues: [Cue]) -> Cue? {
  claim if result is some(chosen) {
    any at in 0..cues.size {
      cues[at] == chosen and is_first_choice(scene.fighters, holding.owner, reaction, cues, at)
    }
  }

  claim if result is none {
    has_used(scene, holding.owner, holding.reaction) or every cue in cues {
      not is_candidate(scene.fighters, holding.owner, reaction, cue)
    }
  }

  (fighters, owner) = (scene.fighters[..], holding.owner)
  first = try cues.find_where(cue => is_set_off(fighters, owner, reaction, cue))
  if scene.account.has_fired(fighters[owner].creature.name, holding.reaction) { return none }
  cues[first..].first_where(
    cue => fighters[cue.party(reaction.target)].is_standing()
      and is_set_off(fighters, owner, reaction, cue)
  ) else cues[first]
}

fn is_set_off(fighters: [Fighter], owner: Size, reaction: Reaction, cue: Cue) -> Bool {
  reaction.trigger == cue.trigger
    and is_related(fighters, owner, reaction.subject, cue.subject)
    and is_related(fighters, owner, reaction.instigator, cue.instigator)
    and can_answer(fighters, owner, cue)
}

fn is_related(fighters: [Fighter], owner: Size, relation: Relation, other: Size) -> Bool {
  match relation {
    :itself => other == owner
    :ally => fighters[other].is_ally_of(fighters[owner])
    :other_ally => other != owner and fighters[other].is_ally_of(fighters[owner])
    :enemy => not fighters[other].is_ally_of(fighters[owner])
    :anyone => true
  }
}

// The defeated only react to their own defeat.
pub fn can_answer(fighters: [Fighter], owner: Size, cue: Cue) -> Bool {
  fighters[owner].is_standing() or (cue.trigger is :defeated and cue.subject == owner)
}

// The rest is what the claims say about the choice of a cue.

// That cue sets the reaction off. Any other that does is later, or else has a defeated target where
// this one's stands. And this one's is only defeated if they all are.
spec fn is_first_choice(
  fighters: [Fighter],
  owner: Int,
  reaction: Reaction,
  cues: [Cue],
  at: Int,
) -> Bool {
  chosen = cues.get(at) else return false
  is_candidate(fighters, owner, reaction, chosen) and every place, other in cues {
    if is_candidate(fighters, owner, reaction, other) {
      if has_fallen_target(fighters, reaction, chosen) {
        place >= at and has_fallen_target(fighters, reaction, other)
      } else {
        place >= at or has_fallen_target(fighters, reaction, other)
      }
    }
  }
}

// The cue is one of those that the reaction chooses among.
spec fn is_candidate(fighters: [Fighter], owner: Int, reaction: Reaction, cue: Cue) -> Bool {
  matches_cue(fighters, owner, reaction, cue) and not is_silenced(fighters, owner, cue)
}

// The reaction matches the cue, and the creature has yet to use it in this turn.
pub spec fn is_unused_match(rules: Rules, scene: Scene, cue: Cue, owner: Int, name: Name) -> Bool {
  0 <= owner < scene.fighters.size
    and rules.reactions.get(name) is some(reaction)
    and matches_cue(scene.fighters, owner, reaction, cue)
    and not has_used(scene, owner, name)
}

// The cue has the trigger, the subject and the instigator that the reaction names.
spec fn matches_cue(fighters: [Fighter], owner: Int, reaction: Reaction, cue: Cue) -> Bool {
  reaction.trigger == cue.trigger
    and stands_as(fighters, owner, reaction.subject, cue.subject)
    and stands_as(fighters, owner, reaction.instigator, cue.instigator)
}

spec fn stands_as(fighters: [Fighter], owner: Int, relation: Relation, other: Int) -> Bool {
  if other == owner { return relation is :itself | :ally | :anyone }
  if fighters.get(other)?.creature.team == fighters.get(owner)?.creature.team {
    relation is :ally | :other_ally | :anyone
  } else {
    relation is :enemy | :anyone
  }
}

pub spec fn has_used(scene: Scene, owner: Int, reaction: Name) -> Bool {
  scene.fighters.get(owner) is some(bearer)
    and scene.account.fired.has((bearer.creature.name, reaction))
}

pub spec fn has_fallen_target(fighters: [Fighter], reaction: Reaction, cue: Cue) -> Bool {
  fighters.get(if reaction.target is :subject { cue.subject } else { cue.instigator })?.health == 0
}

// The owner is defeated, and the cue is something other than that defeat.
pub spec fn is_silenced(fighters: [Fighter], owner: Int, cue: Cue) -> Bool {
  fighters.get(owner)?.health == 0 and (cue.trigger is not :defeated or cue.subject != owner)
}
