// The terms and the lemma for proving that two passes give walking order.
part of sorter

spec fn all_go_to(plan: Plan, pass: Pass, letters: [Letter], bin: Int) -> Bool {
  every letter in letters { plan.bin(pass, letter.stop) == bin }
}

spec fn none_beyond(plan: Plan, letters: [Letter], first_bin: Int) -> Bool {
  every letter in letters { plan.bin(:first, letter.stop) <= first_bin }
}

spec fn in_first_bin_order(plan: Plan, letters: [Letter]) -> Bool {
  every j in 0..letters.size {
    every i in 0..j {
      plan.bin(:first, letters[i].stop) <= plan.bin(:first, letters[j].stop)
    }
  }
}

// Shelves that are each in order stay so when they're joined, since a later bin has later stops.
proof fn joined_shelves_are_in_order(plan: Plan, shelves: [List<Letter>]) {
  require every b, shelf in shelves {
    all_go_to(plan, :second, shelf, b) and in_walking_order(shelf)
  }

  claim in_walking_order(shelves.flat_map(shelf => shelf))
  claim every letter in shelves.flat_map(shelf => shelf) {
    plan.bin(:second, letter.stop) < shelves.size
  }

  if shelves.size > 0 {
    joined_shelves_are_in_order(plan, shelves[..shelves.size - 1])
  }
}
