// The made-up mail that a console loads.
import random
import ./refusal { Refusal }

const max_letters = 50_000  // This quota bounds one connection's memory.

// Letters are numbered from 1, in the order that they were loaded.
pub data Letter { id: Size, stop: Size }

pub type Mail { pub readonly letters: List<Letter> = [] }

pub fn Mail.new() -> Mail { Mail {} }

pub fn Mail.add(edit self, stop: Size) {
  @check_room(1)
  @letters.push(Letter { id: @letters.size + 1, stop })
}

// Adds letters for stops that are drawn at random. The same seed draws the same stops.
pub fn Mail.make_up(edit self, count: Size, stops: Size, seed: Int) {
  if stops == 0 { fail Refusal.no_stops }
  @check_room(count)
  var rng = random.new(seed)
  for _ in 0..count { @add(rng.below(stops)) }
}

fn Mail.check_room(self, count: Size) {
  if count > max_letters - @letters.size { fail Refusal.over_quota(max_letters, "letters") }
}
