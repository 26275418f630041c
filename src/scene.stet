// A turn in progress, and how one step of an ability lands in it.

import ./account { Account, EventId }
import ./dice { Roller }
import ./fighter { Fighter }
import ./rules { Recipient, Rules, Step }

pub data Scene { fighters: List<Fighter>, roller: Roller, account: Account }

// One use of an ability. The user and the target are places in the roster.
pub data Act { user: Size, target: Size?, event: EventId }

// Lands a step on each of its recipients, in the order of the roster.
pub fn Scene.land(edit self, rules: Rules, step: Step, act: Act) {
  for place in recipients(@fighters, step.to, act) { @land_on(rules, place, step, act.event) }
}

// Nothing lands on a defeated creature.
fn recipients(fighters: [Fighter], to: Recipient, act: Act) -> List<Size> {
  var places = List<Size>()
  for place, fighter in fighters {
    is_included = match to {
      :target => act.target == place
      :user => act.user == place
      :allies => fighter.is_ally_of(fighters[act.user])
      :enemies => not fighter.is_ally_of(fighters[act.user])
    }

    if is_included and fighter.is_standing() { places.push(place) }
  }

  places
}

fn Scene.land_on(edit self, rules: Rules, place: Size, step: Step, cause: EventId) {
  edit fighter = @fighters[place]
  if @roller.misses(step.miss_percent) {
    @account.record(cause, fighter.creature.name, :missed)
    return
  }

  events_before = @account.events.size
  match step.effect {
    :damage(dice) => fighter.take_damage(@roller.roll(dice), cause, edit @account)
    :heal(dice) => fighter.heal(@roller.roll(dice), cause, edit @account)
    :restore_mana(dice) => fighter.restore_mana(@roller.roll(dice), cause, edit @account)
    :apply(named) => fighter.gain(rules.charm(named.charm), cause, edit @account)
    :dispel(named) => fighter.dispel(named.charm, cause, edit @account)
  }

  if @account.events.size == events_before {
    @account.record(cause, fighter.creature.name, :unaffected)
  }
}
