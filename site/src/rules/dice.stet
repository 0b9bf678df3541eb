// Stet's own generator works in 64 bits, which is slow in a page, and the mold rolls thousands of
// dice in each pulse. These use 32, and can be saved with the dish.
import json { Json }

pub data Dice { state: u32 }
pub Dice is Json

pub fn Dice.below(edit self, sides: u32) -> u32 {
  require sides > 0

  @state = @state +% 0x9e3779b9
  scramble(@state) % sides
}

pub fn Dice.one_in(edit self, sides: u32) -> Bool { @below(sides) == 0 }

// A number from 0 to 1 that looks random, but is always the same for one key.
pub fn noise(key: Int) -> F64 { F64(scramble(u32.wrap(key))) / 4294967296.0 }

pub fn scramble(number: u32) -> u32 {
  once = (number ^ (number >> 16)) *% 0x21f0aaad
  twice = (once ^ (once >> 15)) *% 0x735a2d97
  twice ^ (twice >> 15)
}

test "each side comes up about as often as the others" {
  var dice = Dice { state: 0 }, counts = [0; 6]
  for _ in 0..6000 { counts[dice.below(6)] += 1 }
  expect counts.all(count => 900 < count < 1100)
}
