// What a step did to each of its recipients, and what the rest of the turn needs to know of that.

import ./account { Account, Change, Event, EventId, StrippedCharm }
import ./cues { Cue, trigger_of }
import ./fighter { Fighter, names_of }
import ./rules { Name, are_distinct }

// A step landed on the creature at that place, and the events from `first` up to `end` tell of it.
pub data Impact { place: Size, first: EventId, end: EventId, took_hold: Bool }

// Returns the places where a step's riders may follow it.
pub fn places_held(impacts: [Impact]) -> List<Size> {
  claim every place: Size { result.has(place) == took_hold_at(impacts, place) }

  impacts.filter_map(impact => if impact.took_hold { some(impact.place) } else { none })
}

// Returns what there is to react to.
pub fn cues_from(impacts: [Impact], account: Account, instigator: Size) -> List<Cue> {
  claim every cue in result { cue.is_in(account) and cue.trigger is not :turn_ended }

  var cues = List<Cue>()
  for impact in impacts {
    for event in impact.first..impact.end {
      trigger = trigger_of(account.events[event].change) else continue
      cues.push(Cue { trigger, subject: impact.place, instigator, event })
    }
  }

  cues
}

// Records the charms that the step stripped, so that they don't count toward reactions that were
// already waiting.
pub fn note_stripped_charms(
  edit account: Account,
  fighters: [Fighter],
  impacts: [Impact],
  step_start: EventId,
) {
  proved require are_distinct(names_of(fighters))
  proved require cover_the_step(impacts, fighters, account.events, step_start)

  claim identical(account.events, old account.events)
    and identical(account.fired, old account.fired)
  claim notes_stripped_charms(account, old account, fighters, step_start)

  for done, impact in impacts {
    invariant every stripped: StrippedCharm {
      account.stripped_charms.has(stripped)
        == ((old account).stripped_charms.has(stripped)
          or (stripped.step_start == step_start and any at in 0..done {
            shows_stripped(impacts[at], fighters[impacts[at].place], account.events, stripped)
          }))
    }

    note_stripped_from(edit account, fighters[impact.place], impact, step_start)
  }
}

fn note_stripped_from(edit account: Account, bearer: Fighter, impact: Impact, step_start: EventId) {
  proved require impact.end <= account.events.size

  claim identical(account.events, old account.events)
    and identical(account.fired, old account.fired)
  claim every stripped: StrippedCharm {
    account.stripped_charms.has(stripped)
      == ((old account).stripped_charms.has(stripped)
        or (stripped.step_start == step_start
          and shows_stripped(impact, bearer, account.events, stripped)))
  }

  for id in impact.first..impact.end {
    invariant every stripped: StrippedCharm {
      account.stripped_charms.has(stripped)
        == ((old account).stripped_charms.has(stripped)
          or (stripped.step_start == step_start
            and shows_stripped(Impact { ..impact, end: id }, bearer, account.events, stripped)))
    }

    :lost_charm(loss) = account.events[id].change else continue
    is_stripped = match loss.ending {
      :dispelled | :broken => true
      :used_up => not bearer.stacks.any(stack => stack.charm.name == loss.charm)
      :expired | :replaced | :defeated => false
    }

    if is_stripped {
      account.note_stripped(StrippedCharm {
        creature: bearer.creature.name,
        charm: loss.charm,
        step_start,
      })
    }
  }
}

// The rest is what the claims say about impacts.

// Each event from the step's first on belongs to an impact, and tells of that impact's creature.
pub spec fn cover_the_step(
  impacts: [Impact],
  fighters: [Fighter],
  events: [Event],
  step_start: EventId,
) -> Bool {
  (every id in step_start..events.size {
    any impact in impacts { impact.first <= id < impact.end }
  })
    and every impact in impacts {
      impact.place < fighters.size
        and step_start <= impact.first
        and impact.end <= events.size
        and every id in impact.first..impact.end {
          events[id].creature == fighters[impact.place].creature.name
        }
    }
}

pub spec fn took_hold_at(impacts: [Impact], place: Int) -> Bool {
  any impact in impacts { impact.took_hold and impact.place == place }
}

// The charms that the step stripped are all that's new on record since the earlier account.
pub spec fn notes_stripped_charms(
  account: Account,
  earlier: Account,
  fighters: [Fighter],
  step_start: EventId,
) -> Bool {
  every stripped: StrippedCharm {
    account.stripped_charms.has(stripped)
      == (earlier.stripped_charms.has(stripped)
        or (stripped.step_start == step_start and any id in step_start..account.events.size {
          account.events[id].creature == stripped.creature and any bearer in fighters {
            bearer.creature.name == stripped.creature
              and strips_charm(account.events[id].change, bearer, stripped.charm)
          }
        }))
  }
}

spec fn shows_stripped(
  impact: Impact,
  bearer: Fighter,
  events: [Event],
  stripped: StrippedCharm,
) -> Bool {
  stripped.creature == bearer.creature.name
    and any id in impact.first..min(impact.end, events.size) {
      strips_charm(events[id].change, bearer, stripped.charm)
    }
}

// The bearer is as the step left it.
spec fn strips_charm(change: Change, bearer: Fighter, charm: Name) -> Bool {
  change is :lost_charm(loss)
    and loss.charm == charm
    and (loss.ending is :dispelled | :broken
      or (loss.ending is :used_up and every stack in bearer.stacks { stack.charm.name != charm }))
}
