// Takes fed trays back off the feeder.
part of sorter

// Whether these trays have been fed, and none of their letters has left the feeder.
pub spec fn Sorter.can_unfeed(self, numbers: [Int]) -> Bool {
  @pass is :second and every j, number in numbers {
    not numbers[..j].has(number) and any at, tray in @fed {
      tray.number == number and letters_of(@fed[at..]).size <= @feeder.size
    }
  }
}

pub spec fn reports_kept(misplaced: [Misplaced], taken_back: [Int]) -> [Misplaced] {
  misplaced.filter(report => not taken_back.has(report.tray))
}

pub spec fn Sorter.has_taken_back(self, earlier: Sorter, numbers: [Int]) -> Bool {
  // Each tray is waiting again just as it was when it was fed, and the others stay as they were.
  are_trays_right = identical(@fed, earlier.fed.filter(tray => not numbers.has(tray.number)))
    and (every tray in earlier.rack { @rack.has(tray) })
    and every fed in earlier.fed {
      not numbers.has(fed.number) or any tray in @rack { is_as_fed(tray, fed) }
    }

  // No letter that has left the feeder is touched.
  is_rest_untouched = @letters_run() == earlier.letters_run() and identical(self, Sorter {
    ..earlier,
    feeder: @feeder,
    rack: @rack,
    fed: @fed,
    misplaced: @misplaced,
  })

  // Just these trays' reports are dropped, and a new one names a waiting tray from the lowest bin.
  kept = reports_kept(earlier.misplaced, numbers)
  are_reports_right = kept.is_prefix_of(@misplaced)
    and every report in @misplaced[kept.size..] { is_due(@rack, report.due) }

  are_trays_right and is_rest_untouched and are_reports_right
}

// Takes trays off the feeder, wherever they are on it, and puts them back on the rack. That can
// leave others out of sequence, so it returns the new reports.
pub fn Sorter.unfeed(edit self, numbers: [Int]) -> List<Misplaced> {
  claim succeeds == (old self).can_unfeed(numbers)
  claim if fails { identical(self, old self) }

  claim if succeeds { @has_taken_back(old self, numbers) }
  claim if succeeds { @misplaced == reports_kept(old @misplaced, numbers) + result }

  @check_unfeed(numbers)
  taken = lift_out(edit @feeder, edit @fed, @trays_begun(), numbers)
  prove every tray in taken {
    numbers.has(tray.number) and any fed in old @fed { is_as_fed(tray, fed) }
  }

  prove every fed in old @fed {
    not numbers.has(fed.number) or any tray in taken { is_as_fed(tray, fed) }
  }

  prove every tray in taken { all_get_through(@flaws, @cured, :first, tray.letters) } by {
    prove every letter in tray.letters { (old @feeder).items().count_of(letter) > 0 }
  }

  put_on_rack(edit @rack, taken)
  prove every fed in old @fed {
    not numbers.has(fed.number) or any tray in @rack { is_as_fed(tray, fed) }
  }

  prove every tray in @rack { (old @rack).has(tray) or numbers.has(tray.number) }
  prove have_own_numbers(@fed, @rack)
  prove every place in 0..@fed.size {
    is_out_of_sequence(@fed, @rack, place)
      == (is_reported(old @misplaced, @fed[place].number)
        or any waiting in @rack { waiting.bin < @fed[place].bin })
  } by {
    reports_stay_true(old @fed, old @rack, old @misplaced, numbers, @rack, place)
  }

  revise_reports(edit @misplaced, @fed, @rack, numbers)
}

fn Sorter.check_unfeed(self, numbers: [Int]) {
  claim succeeds == @can_unfeed(numbers)

  if @pass is :first { fail Refusal.first_pass_unfinished }
  begun = @trays_begun()
  for at, number in numbers {
    place = @fed.find_where(tray => tray.number == number) else fail Refusal.not_fed(number)
    if place < begun { fail Refusal.tray_begun(number) }
    if numbers[..at].has(number) { fail Refusal.tray_twice_in_unfeed(number) }
  }
}

// How many of the fed trays have had a letter leave the feeder. They're the first that were fed.
fn Sorter.trays_begun(self) -> Size {
  claim result <= @fed.size
  claim every at in 0..=@fed.size {
    (at >= result) == (letters_of(@fed[at..]).size <= @feeder.size)
  }

  var left = @feeder.size
  for at, tray in reverse @fed {
    invariant left == @feeder.size - letters_of(@fed[at..]).size and left >= 0

    if tray.size > left { return at + 1 }
    left -= tray.size
  }

  0
}

// Lifts off every tray that hasn't begun, puts back those that aren't named, and returns the rest.
fn lift_out(
  edit feeder: Deque<Letter>,
  edit fed: List<FedTray>,
  begun: Size,
  numbers: [Int],
) -> List<Tray> {
  proved require begun <= fed.size, have_true_sizes(fed)
  proved require ends_with(letters_of(fed), feeder.items()),
    letters_of(fed[begun..]).size <= feeder.size
  proved require every tray in fed[..begun] { not numbers.has(tray.number) }
  claim identical(fed, (old fed).filter(tray => not numbers.has(tray.number)))
  claim are_as_fed(result, (old fed).filter(tray => numbers.has(tray.number)))
  claim letters_of(fed) == all_but_last(letters_of(old fed), (old feeder).size) + feeder.items()

  claim every letter: Letter {
    feeder.items().count_of(letter) + result.sum(tray => tray.letters.count_of(letter))
      == (old feeder).items().count_of(letter)
  }

  prove letters_of(fed) == letters_of(fed[..begun]) + letters_of(fed[begun..])
  lifted = fed.split_off(begun)
  pile = pop_last(edit feeder, letter_count(lifted))
  spec rest = feeder.items()
  spec first = fed
  prove pile == letters_of(lifted)
  var taken = List<Tray>(), from = 0
  for at, tray in lifted {
    invariant from == letters_of(lifted[..at]).size
    invariant identical(fed, first + lifted[..at].filter(other => not numbers.has(other.number)))
    invariant feeder.items()
      == rest + letters_of(lifted[..at].filter(other => not numbers.has(other.number)))
    invariant are_as_fed(taken, lifted[..at].filter(other => numbers.has(other.number)))
    invariant every letter: Letter {
      feeder.items().count_of(letter) + taken.sum(other => other.letters.count_of(letter))
        == rest.count_of(letter) + letters_of(lifted[..at]).count_of(letter)
    }

    prove pile == letters_of(lifted[..at]) + tray.letters + letters_of(lifted[at + 1..])
    letters = pile[from..from + tray.size]
    prove letters == tray.letters
    from += tray.size
    if numbers.has(tray.number) {
      taken.push(Tray { number: tray.number, bin: tray.bin, letters: copy letters })
    } else {
      push_all(edit feeder, letters)
      fed.push(tray)
    }
  }

  taken
}

fn letter_count(trays: [FedTray]) -> Int {
  proved require have_true_sizes(trays), letters_of(trays).size <= Size.max_items()
  claim result == letters_of(trays).size

  trays.sum(tray => tray.size)
}

fn pop_last(edit feeder: Deque<Letter>, count: Size) -> List<Letter> {
  proved require count <= feeder.size
  claim result.size == count and feeder.items() + result == (old feeder).items()

  letters = List.filled_by(count, at => feeder[feeder.size - count + at])
  for _ in 0..count { feeder.pop_back() }
  letters
}

// The rack is in the order of the trays' numbers, so that puts each in its old place.
fn put_on_rack(edit rack: List<Tray>, take trays: List<Tray>) {
  proved require in_number_order(rack)
  proved require every j, tray in trays {
    (every i in 0..j { trays[i].number != tray.number })
      and every other in rack { other.number != tray.number }
  }

  claim in_number_order(rack)
  claim every tray in rack { (old rack).has(tray) or (old trays).has(tray) }
  claim every tray in old rack { rack.has(tray) }
  claim every tray in old trays { rack.has(tray) }

  claim every letter: Letter {
    rack.sum(tray => tray.letters.count_of(letter))
      == (old rack).sum(tray => tray.letters.count_of(letter))
        + (old trays).sum(tray => tray.letters.count_of(letter))
  }

  for at, tray in take trays {
    invariant every other: Tray {
      rack.has(other) == ((old rack).has(other) or (old trays)[..at].has(other))
    }

    rack.insert(rack.partition_point(other => other.number < tray.number), tray)
  }
}

// Drops the reports of the trays that were taken back, and returns those that it adds.
fn revise_reports(
  edit misplaced: List<Misplaced>,
  fed: [FedTray],
  rack: [Tray],
  taken_back: [Int],
) -> List<Misplaced> {
  proved require have_own_numbers(fed, rack), every tray in fed { not taken_back.has(tray.number) }
  claim misplaced == reports_kept(old misplaced, taken_back) + result
  claim every report in result {
    is_due(rack, report.due) and any tray in fed { tray.number == report.tray }
  }

  claim every tray in fed {
    is_reported(misplaced, tray.number)
      == (is_reported(old misplaced, tray.number) or any waiting in rack { waiting.bin < tray.bin })
  }

  misplaced.retain(report => not taken_back.has(report.tray))
  prove every tray in fed {
    is_reported(misplaced, tray.number) == is_reported(old misplaced, tray.number)
  }

  added = missing_reports(fed, rack, misplaced)
  misplaced.extend(added)
  added
}

// Reports each fed tray that has no report yet, if one from a lower bin is waiting.
fn missing_reports(fed: [FedTray], rack: [Tray], known: [Misplaced]) -> List<Misplaced> {
  claim every report in result { is_due(rack, report.due) }
  claim every number: Size {
    is_reported(result, number)
      == (not is_reported(known, number) and any tray in fed {
        tray.number == number and any waiting in rack { waiting.bin < tray.bin }
      })
  }

  due = rack.min_by(tray => tray.bin) else return []
  reported = Set.of(known.map(report => report.tray))
  var added = List<Misplaced>()
  for tray in fed {
    if due.bin < tray.bin and not reported.has(tray.number) {
      added.push(Misplaced { tray: tray.number, due: due.number })
    }
  }

  added
}
