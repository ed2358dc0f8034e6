// The terms and lemmas for following the trays that have been fed.
part of sorter

spec fn letters_of(fed: [FedTray]) -> [Letter] { fed.flat_map(tray => tray.letters) }

// The letters that have left the feeder in the second pass, in that order.
spec fn Sorter.letters_run(self) -> [Letter] { all_but_last(letters_of(@fed), @feeder.size) }

spec fn all_but_last(letters: [Letter], count: Int) -> [Letter] {
  letters[..max(letters.size - max(count, 0), 0)]
}

spec fn have_own_numbers(fed: [FedTray], rack: [Tray]) -> Bool {
  every j, tray in fed {
    (every i in 0..j { fed[i].number != tray.number })
      and every waiting in rack { waiting.number != tray.number }
  }
}

spec fn is_reported(misplaced: [Misplaced], number: Int) -> Bool {
  any report in misplaced { report.tray == number }
}

// Whether a tray from a lower bin is behind this one, or is still waiting.
spec fn is_out_of_sequence(fed: [FedTray], rack: [Tray], at: Int) -> Bool {
  0 <= at < fed.size
    and ((any later in at..fed.size { fed[later].bin < fed[at].bin })
      or any waiting in rack { waiting.bin < fed[at].bin })
}

spec fn is_due(rack: [Tray], number: Int) -> Bool {
  any due in rack {
    due.number == number and every other in rack { due.bin <= other.bin }
  }
}

spec fn have_true_sizes(fed: [FedTray]) -> Bool {
  every tray in fed { tray.size == tray.letters.size }
}

spec fn in_number_order(rack: [Tray]) -> Bool {
  every j in 0..rack.size {
    every i in 0..j { rack[i].number < rack[j].number }
  }
}

spec fn is_as_fed(tray: Tray, fed: FedTray) -> Bool {
  tray.number == fed.number and tray.bin == fed.bin and tray.letters == fed.letters
}

spec fn are_as_fed(trays: [Tray], fed: [FedTray]) -> Bool {
  trays.size == fed.size and every at, tray in trays { is_as_fed(tray, fed[at]) }
}

proof fn trays_in_sequence_give_bin_order(plan: Plan, fed: [FedTray]) {
  require every tray in fed { all_go_to(plan, :first, tray.letters, tray.bin) }
  require every j in 0..fed.size {
    every i in 0..j { fed[i].bin <= fed[j].bin }
  }

  claim in_first_bin_order(plan, letters_of(fed))
  claim if fed.last() is some(last) { none_beyond(plan, letters_of(fed), last.bin) }

  if fed.size > 0 { trays_in_sequence_give_bin_order(plan, fed[..fed.size - 1]) }
}

spec fn ends_with(letters: [Letter], end: [Letter]) -> Bool {
  end.size <= letters.size and letters[letters.size - end.size..] == end
}

spec fn staying(fed: [FedTray], taken_back: [Int]) -> [FedTray] {
  fed.filter(tray => not taken_back.has(tray.number))
}

// The trays behind one that stays are those that were behind it, less any that are taken back.
proof fn staying_trays_keep_their_order(fed: [FedTray], taken_back: [Int], place: Int) {
  require 0 <= place < staying(fed, taken_back).size
  claim any at, tray in fed {
    identical(staying(fed, taken_back)[place], tray)
      and identical(staying(fed, taken_back)[place + 1..], staying(fed[at + 1..], taken_back))
  }

  if taken_back.has(fed[0].number) {
    staying_trays_keep_their_order(fed[1..], taken_back, place)
  } else if place > 0 {
    staying_trays_keep_their_order(fed[1..], taken_back, place - 1)
  }
}

// So a tray that was out of sequence still is, and another can only be ahead of a waiting one.
proof fn reports_stay_true(
  fed: [FedTray],
  rack: [Tray],
  misplaced: [Misplaced],
  taken_back: [Int],
  new_rack: [Tray],
  place: Int,
) {
  require 0 <= place < staying(fed, taken_back).size
  require every at, tray in fed {
    is_reported(misplaced, tray.number) == is_out_of_sequence(fed, rack, at)
  }

  require every tray in rack { new_rack.has(tray) }
  require every gone in fed {
    not taken_back.has(gone.number) or any tray in new_rack { is_as_fed(tray, gone) }
  }

  claim is_out_of_sequence(staying(fed, taken_back), new_rack, place)
    == (is_reported(misplaced, staying(fed, taken_back)[place].number)
      or any waiting in new_rack { waiting.bin < staying(fed, taken_back)[place].bin })

  staying_trays_keep_their_order(fed, taken_back, place)
}
