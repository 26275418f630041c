// One creature's state in a battle. Its methods write each change in the account as they make it,
// and nothing else can change it.

import ./rules { Amount, Creature, Name, Speed }
import ./timeline { Pace }

pub type Fighter {
  pub readonly name: Name,
  pub readonly team: Name,
  pub readonly speed: Speed,
  pub readonly health: Amount,
}

pub fn Fighter.new(creature: Creature) -> Fighter {
  Fighter {
    name: creature.name,
    team: creature.team,
    speed: creature.speed,
    health: creature.health,
  }
}

pub fn Fighter.is_standing(self) -> Bool { @health > 0 }

pub fn Fighter.pace(self) -> Pace? {
  if @is_standing() { @speed * 100 } else { none }
}
