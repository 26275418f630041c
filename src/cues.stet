// The things that reactions wait for.

import ./account { Account, Change, EventId }
import ./causes { sets_off }
import ./rules { Party, Trigger }

// Something that happened, which a reaction may be waiting for.
pub data Cue { trigger: Trigger, subject: Size, instigator: Size, event: EventId }

pub fn Cue.party(self, party: Party) -> Size {
  match party {
    :subject => @subject
    :instigator => @instigator
  }
}

pub table trigger_of(change: Change) -> Trigger? {
  :hurt(_)         => :hurt
  :healed(_)       => :healed
  :gained_charm(_) => :charmed
  :defeated        => :defeated
  else             => none
}

pub spec fn Cue.is_in(self, account: Account) -> Bool {
  @event < account.events.size and sets_off(account.events[@event].change, @trigger)
}
