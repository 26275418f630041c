// Dice, and the one source of luck in a battle.

import random

// The dice 2d6+3 have a count of 2, 6 sides and a plus of 3. With no count, it's a fixed amount.
pub data Dice { count: u8 = 0, sides: u16 = 0, plus: u32 = 0 }
  where count == 0 or sides > 0, "dice need sides"

pub type Percent = Int where 0 <= it <= 100

pub type Roller { rng: random.Rng }

pub fn Roller.new(seed: u64) -> Roller { Roller { rng: random.new(seed) } }

pub fn Roller.roll(edit self, dice: Dice) -> Size {
  var total: Size = dice.plus
  for _ in 0..dice.count { total += 1 + @rng.below(dice.sides) }
  total
}

// What can't miss takes no roll.
pub fn Roller.misses(edit self, miss_percent: Percent) -> Bool {
  miss_percent > 0 and @rng.below(100) < miss_percent
}
