// The made-up mail that a console loads.
import random
import ./plan { Pass }
import ./refusal { Refusal }

const max_letters = 50_000  // This quota bounds one connection's memory.

// Letters are numbered from 1, in the order that they were loaded.
pub data Letter { id: Size, stop: Size }

pub spec fn in_walking_order(letters: [Letter]) -> Bool {
  every j in 0..letters.size {
    every i in 0..j { letters[i].stop <= letters[j].stop }
  }
}

pub type Mishap = unreadable | doubled | jammed

// What will go wrong with a letter, and when.
pub table Flaw | mishap: Mishap | pass: Pass {
  unreadable   | :unreadable    | :first
  double1      | :doubled       | :first
  double2      | :doubled       | :second
  jam1         | :jammed        | :first
  jam2         | :jammed        | :second
}

pub type Percent = Int where 0 <= it <= 100

pub type Mail {
  pub readonly letters: List<Letter> = [],
  pub readonly flaws: Map<Size, Flaw> = Map(),  // By the letter's id.
}
  // No two letters have the same id, and one that's loaded stays as it is.
  claim every at, letter in @letters { letter.id == at + 1 }
  claim every method { (old @letters).is_prefix_of(@letters) }

pub fn Mail.new() -> Mail { Mail {} }

pub fn Mail.add(edit self, stop: Size) {
  claim if succeeds {
    @letters == old @letters + [Letter { id: @letters.size, stop }]
  }

  @check_room(1)
  @letters.push(Letter { id: @letters.size + 1, stop })
}

// Replaces any flaw that the letter had.
pub fn Mail.set_flaw(edit self, id: Int, flaw: Flaw) {
  if id < 1 or id > @letters.size { fail Refusal.no_such_letter(id) }
  @flaws[id] = flaw
}

// Adds letters with random stops and flaws. The same seed makes the same letters.
pub fn Mail.make_up(edit self, count: Size, stops: Size, seed: Int, flawed: Percent) {
  claim if succeeds { @letters.size == old @letters.size + count }
  claim every at in old @letters.size..@letters.size { @letters[at].stop < stops }
  claim if fails { identical(self, old self) }

  if stops == 0 { fail Refusal.no_stops }
  @check_room(count)
  var rng = random.new(seed)
  for _ in 0..count {
    @add(rng.below(stops))
    if rng.below(100) < flawed { @set_flaw(@letters.size, Flaw.all[rng.below(Flaw.all.size)]) }
  }
}

fn Mail.check_room(self, count: Size) {
  if count > max_letters - @letters.size { fail Refusal.over_quota(max_letters, "letters") }
}
