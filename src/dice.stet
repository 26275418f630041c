// Dice, and the one source of luck in a battle.

import random

// The dice 2d6+3 have a count of 2, 6 sides and a plus of 3. With only a plus, it's a fixed amount.
pub data Dice { count: u8 = 0, sides: u16 = 0, plus: u32 = 0 }
  where count == 0 or sides > 0, "dice need sides", sides == 0 or count > 0, "dice need a count"

pub type Percent = Int where 0 <= it <= 100

// Only the real luck depends on the seed, so the others give nothing away in a preview. With low
// luck, all that can miss does, and with high luck, all that can hit does.
pub type Luck = real | low | average | high

pub type Roller { rng: random.Rng, pub luck: Luck = :real }

pub fn Roller.new(seed: u64) -> Roller { Roller { rng: random.new(seed) } }

pub fn Roller.roll(edit self, dice: Dice) -> Size {
  count = Int(dice.count)
  var total: Size = dice.plus
  match @luck {
    :real => for _ in 0..count { total += 1 + @rng.below(dice.sides) }
    :low => total += count
    :average => total += count * (Int(dice.sides) + 1) / 2
    :high => total += count * dice.sides
  }

  total
}

// What can't miss takes no roll.
pub fn Roller.misses(edit self, miss_percent: Percent) -> Bool {
  match @luck {
    :real => miss_percent > 0 and @rng.below(100) < miss_percent
    :low => miss_percent > 0
    :average => miss_percent > 50
    :high => miss_percent == 100
  }
}
