// What a step did to each of its recipients, and what the rest of the turn needs to know of that.

import ./account { Account, Change, EndedCharm, Event, EventId }
import ./cues { Cue, trigger_of }
import ./fighter { Fighter, names_of }
import ./rules { Name, are_distinct }

// A step landed on the creature at that place, and the events from `first` up to `end` tell of it.
pub data Impact { place: Size, first: EventId, end: EventId, took_hold: Bool }

// Returns the places where a step's riders may follow it.
pub fn places_held(impacts: [Impact]) -> List<Size> {
  claim every place: Size { result.has(place) == took_hold_at(impacts, place) }

  impacts.filter_map(impact => if impact.took_hold { some(impact.place) } else { none })
}

// Returns what there is to react to.
pub fn cues_from(impacts: [Impact], account: Account, instigator: Size) -> List<Cue> {
  claim every cue in result { cue.is_in(account) and cue.trigger is not :turn_ended }

  var cues = List<Cue>()
  for impact in impacts {
    for event in impact.first..impact.end {
      trigger = trigger_of(account.events[event].change) else continue
      cues.push(Cue { trigger, subject: impact.place, instigator, event })
    }
  }

  cues
}

// Records the charms that the step ended, so that they don't count toward reactions that were
// already waiting.
pub fn note_ended_charms(
  edit account: Account,
  fighters: [Fighter],
  impacts: [Impact],
  step: EventId,
) {
  proved require are_distinct(names_of(fighters))
  proved require cover(impacts, fighters, account.events, step)

  claim identical(account.events, old account.events)
    and identical(account.fired, old account.fired)
  claim notes_endings(account, old account, fighters, step)

  for done, impact in impacts {
    invariant every ended: EndedCharm {
      account.ended_charms.has(ended)
        == ((old account).ended_charms.has(ended)
          or (ended.step == step and any at in 0..done {
            shows_ended(impacts[at], fighters[impacts[at].place], account.events, ended)
          }))
    }

    note_ended_on(edit account, fighters[impact.place], impact, step)
  }
}

fn note_ended_on(edit account: Account, bearer: Fighter, impact: Impact, step: EventId) {
  proved require impact.end <= account.events.size

  claim identical(account.events, old account.events)
    and identical(account.fired, old account.fired)
  claim every ended: EndedCharm {
    account.ended_charms.has(ended)
      == ((old account).ended_charms.has(ended)
        or (ended.step == step and shows_ended(impact, bearer, account.events, ended)))
  }

  for id in impact.first..impact.end {
    invariant every ended: EndedCharm {
      account.ended_charms.has(ended)
        == ((old account).ended_charms.has(ended)
          or (ended.step == step
            and shows_ended(Impact { ..impact, end: id }, bearer, account.events, ended)))
    }

    :lost_charm(loss) = account.events[id].change else continue
    has_ended = match loss.ending {
      :dispelled | :broken => true
      :used_up => not bearer.stacks.any(stack => stack.charm.name == loss.charm)
      :expired | :replaced | :defeated => false
    }

    if has_ended {
      account.note_ended(EndedCharm { creature: bearer.creature.name, charm: loss.charm, step })
    }
  }
}

// The rest is what the claims say about impacts.

// Each event from the step's first on belongs to an impact, and tells of that impact's creature.
pub spec fn cover(impacts: [Impact], fighters: [Fighter], events: [Event], step: EventId) -> Bool {
  (every id in step..events.size {
    any impact in impacts { impact.first <= id < impact.end }
  })
    and every impact in impacts {
      impact.place < fighters.size
        and step <= impact.first
        and impact.end <= events.size
        and every id in impact.first..impact.end {
          events[id].creature == fighters[impact.place].creature.name
        }
    }
}

pub spec fn took_hold_at(impacts: [Impact], place: Int) -> Bool {
  any impact in impacts { impact.took_hold and impact.place == place }
}

// The charms that the step ended are all that's new on record since the earlier account.
pub spec fn notes_endings(
  account: Account,
  earlier: Account,
  fighters: [Fighter],
  step: EventId,
) -> Bool {
  every ended: EndedCharm {
    account.ended_charms.has(ended)
      == (earlier.ended_charms.has(ended)
        or (ended.step == step and any id in step..account.events.size {
          account.events[id].creature == ended.creature and any bearer in fighters {
            bearer.creature.name == ended.creature
              and ends_charm(account.events[id].change, bearer, ended.charm)
          }
        }))
  }
}

spec fn shows_ended(impact: Impact, bearer: Fighter, events: [Event], ended: EndedCharm) -> Bool {
  ended.creature == bearer.creature.name and any id in impact.first..min(impact.end, events.size) {
    ends_charm(events[id].change, bearer, ended.charm)
  }
}

// The bearer is as the step left it.
spec fn ends_charm(change: Change, bearer: Fighter, charm: Name) -> Bool {
  change is :lost_charm(loss)
    and loss.charm == charm
    and (loss.ending is :dispelled | :broken
      or (loss.ending is :used_up and every stack in bearer.stacks { stack.charm.name != charm }))
}
