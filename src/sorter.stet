// The machine, as it takes one batch of letters through both passes.
part unfeed, filing, proofs/rejects, proofs/sorter, proofs/trays

import ./mail { Flaw, Letter, Mishap, in_walking_order }
import ./plan { Capacity, Pass, Plan }
import ./refusal { Refusal }

// A bin's contents from the first pass. Trays are numbered from 1, as they're swept.
pub data Tray { number: Size, bin: Size, letters: List<Letter> }

// What's noted of a tray as it's fed. Only proofs keep its letters, since a copy of them would take
// too much memory.
pub type FedTray { number: Size, bin: Size, size: Size, letters: ProofOnly<List<Letter>> }

// Tests compare whole sessions, and code can't compare what only proofs keep.
FedTray is Equal {
  fn equals(self, other: FedTray) -> Bool {
    (@number, @bin, @size) == (other.number, other.bin, other.size)
  }
}

// A letter that the machine has diverted.
pub data Reject {
  letter: Letter,
  mishap: Mishap,
  carried_by: Size? = none,  // The id of the double that took it, if its own flaw wasn't the cause.
}

// A fed tray that's ahead of one from a lower bin, which was due first. Both are trays' numbers.
pub data Misplaced { tray: Size, due: Size }

// Why the feeder stopped.
pub type Halt = out_of_mail | bin_full(Size) | jam(Letter)

// A new tray goes at the end of the rack.
pub type SweptTo = tray | shelf

pub type Sorter {
  pub readonly plan: Plan,
  pub readonly capacity: Capacity,
  pub readonly flaws: Map<Size, Flaw>,
  pub readonly cured: Set<Size> = Set(),  // The ids of the letters that have lost their flaws.
  pub readonly pass: Pass = :first,
  pub readonly feeder: Deque<Letter>,
  pub readonly jam: Letter? = none,
  pub readonly rejects: List<Reject> = [],  // In a rerun, these are all from the first run.
  pub readonly filed: List<Letter> = [],    // The rejects that were filed by hand, in that order.
  pub readonly bins: List<List<Letter>>,
  pub readonly rack: List<Tray> = [],        // The trays that are waiting to be fed back.
  pub readonly shelves: List<List<Letter>>,  // What each bin has yielded in the second pass.
  pub readonly misplaced: List<Misplaced> = [],

  // The trays that were fed and not taken back, in that order. In the second pass, the feeder
  // holds the last of their letters.
  pub readonly fed: List<FedTray> = [],
}
  claim @bins.size == @plan.bins and @shelves.size == @plan.bins

  // No letter is lost, copied or changed.
  claim every method {
    every letter: Letter { @copies(letter) == (old self).copies(letter) }
  }

  // No bin overflows.
  claim every bin in @bins { bin.size <= @capacity }

  // Letters without flaws are never held back.
  claim if @flaws.size == 0 { @jam is none }
  claim every method except [send_back, file, file_all] {
    if @flaws.size == 0 { @rejects == old @rejects }
  }

  claim every method { identical(@flaws, old @flaws) }
  claim every method except [send_back] { identical(@cured, old @cured) }

  // The order of the letters on the feeder decides exactly which are rejected, and why. Stopping
  // for a jam or a full bin makes no difference.
  claim every method except [feed_tray, unfeed, send_back, file, file_all] {
    @rejects_due() == (old self).rejects_due()
  }

  // A reject's reason is true. A rerun has no flaws to show that by, so Job.is_sorting says it too.
  claim if @flaws.size > 0 { have_true_reasons(@flaws, @rejects) }
  claim if @jam is some(letter) { jams(@flaws, @pass, letter) }

  // It stays a reject until it's sent back or filed.
  claim every method except [send_back, file, file_all] { (old @rejects).is_prefix_of(@rejects) }
  claim every method except [file, file_all] { @filed == old @filed }

  // A letter that's unreadable or jams never gets past the feeder until it's cured.
  claim every bin in @bins { all_get_through(@flaws, @cured, @pass, bin) }
  claim every tray in @rack { all_get_through(@flaws, @cured, :first, tray.letters) }
  claim if @pass is :second { all_get_through(@flaws, @cured, :first, @feeder.items()) }
  claim every shelf in @shelves { all_get_through(@flaws, @cured, :second, shelf) }

  // A report of a misplaced tray is only made as trays are fed or taken back, and only the latter
  // withdraws one.
  claim every method except [feed_tray, unfeed] { @misplaced == old @misplaced }
  claim every method except [unfeed] { (old @misplaced).is_prefix_of(@misplaced) }

  // No two trays on the rack have the same number.
  claim in_number_order(@rack)
  claim if @pass is :first {
    every at, tray in @rack { tray.number == at + 1 }
  }

  // Each letter is where the plan says.
  claim every letter: Letter { @copies(letter) == 0 or letter.stop < @plan.stops }
  claim every b, bin in @bins { all_go_to(@plan, @pass, bin, b) }
  claim every tray in @rack { all_go_to(@plan, :first, tray.letters, tray.bin) }
  claim every b, shelf in @shelves { all_go_to(@plan, :second, shelf, b) }
  claim if @pass is :first {
    every shelf in @shelves { shelf.size == 0 }
  }

  // In the second pass, the feeder holds what's left of the fed trays' letters.
  claim if @pass is :first { @fed.size == 0 }
  claim if @pass is :second { letters_of(@fed) == @letters_run() + @feeder.items() }
  claim have_true_sizes(@fed)
  claim every tray in @fed { all_go_to(@plan, :first, tray.letters, tray.bin) }
  claim every method except [feed_tray, unfeed] { identical(@fed, old @fed) }

  // A tray is fed or waiting, and never both.
  claim have_own_numbers(@fed, @rack)

  // A tray has a report exactly when it's been fed, and is ahead of one from a lower bin.
  claim every at, tray in @fed {
    is_reported(@misplaced, tray.number) == is_out_of_sequence(@fed, @rack, at)
  }
  claim every report in @misplaced {
    any tray in @fed { tray.number == report.tray }
  }

  // As long as the second pass has taken letters in the order of their first bins, what each bin
  // yields is in walking order.
  claim if @pass is :second {
    every b in 0..@bins.size {
      every letter in @shelves[b] + @bins[b] { @letters_run().has(letter) }
    }
  }
  claim if @pass is :second and in_first_bin_order(@plan, @letters_run()) {
    every b in 0..@bins.size { in_walking_order(@shelves[b] + @bins[b]) }
  }

// How many times a letter is found, in all the places that it could be.
pub spec fn Sorter.copies(self, letter: Letter) -> Int {
  @copies_in_run(letter) + times_rejected(@rejects, letter) + @filed.count_of(letter)
}

pub spec fn times_rejected(rejects: [Reject], letter: Letter) -> Int {
  rejects.count(reject => reject.letter == letter)
}

// How many times a letter is found on its way through the two passes, or at the end of them.
pub spec fn Sorter.copies_in_run(self, letter: Letter) -> Int {
  @feeder.items().count_of(letter)
    + Int(@jam == letter)
    + @bins.sum(bin => bin.count_of(letter))
    + @rack.sum(tray => tray.letters.count_of(letter))
    + @shelves.sum(shelf => shelf.count_of(letter))
}

pub fn Sorter.new(
  plan: Plan,
  capacity: Capacity,
  letters: [Letter],
  flaws: Map<Size, Flaw>,
) -> Sorter {
  require every letter in letters { letter.stop < plan.stops }
  claim every letter: Letter { result.copies(letter) == letters.count_of(letter) }
  claim identical(result.flaws, flaws) and result.cured.size == 0
  claim result.misplaced.size == 0 and result.rejects.size == 0 and result.filed.size == 0

  Sorter {
    plan,
    capacity,
    flaws,
    feeder: Deque.of(copy letters),
    bins: List.filled(plan.bins, List<Letter>()),
    shelves: List.filled(plan.bins, List<Letter>()),
  }
}

// The same machine, with just this batch on its feeder and no flaws. The rejects stay with it.
pub fn Sorter.for_rerun(take self, batch: [Letter]) -> Sorter {
  proved require every letter in batch { letter.stop < @plan.stops }
  claim every letter: Letter { result.copies_in_run(letter) == batch.count_of(letter) }
  claim result.rejects == old @rejects and result.filed == old @filed
  claim identical(result.cured, old @cured)
  claim result.flaws.size == 0 and result.misplaced.size == 0

  Sorter {
    ..Sorter(@plan, @capacity, batch, Map()),
    cured: @cured,
    rejects: @rejects,
    filed: @filed,
  }
}

pub spec fn Sorter.has_cause_to_stop(self) -> Bool {
  @feeder.size == 0 or @jam is not none or any bin in @bins { bin.size == @capacity }
}

// Runs the feeder until something stops it.
pub fn Sorter.start(edit self) -> Halt {
  // The feeder only stops for the reason that it gives.
  claim match result {
    :out_of_mail => @feeder.size == 0
    :bin_full(bin) => bin < @bins.size
      and @bins[bin].size == @capacity
      and @feeder.first() is some(next)
      and @plan.bin(@pass, next.stop) == bin
    :jam(letter) => @jam == letter
  }

  claim terminates

  loop {
    decreases @feeder.size

    if @feed_letter() is some(halt) { return halt }
  }
}

fn Sorter.feed_letter(edit self) -> Halt? {
  if @jam is some(stuck) { return :jam(stuck) }
  letter = @feeder.first() else return :out_of_mail

  match @mishap(letter) {
    some(:unreadable) => @rejects.push(Reject { letter, mishap: :unreadable })
    some(:jammed) => @jam = letter

    // It drags the next letter in with it. If there's none, it goes through alone and is sorted.
    some(:doubled) if @feeder.size > 1 => {
      @rejects.push(Reject { letter, mishap: :doubled })
      @rejects.push(Reject { letter: @feeder[1], mishap: :doubled, carried_by: letter.id })
      @feeder.pop_front()
    }
    some(:doubled) | none => {
      bin = @plan.bin(@pass, letter.stop)
      if @is_full(bin) { return :bin_full(bin) }
      @bins[bin].push(letter)
    }
  }

  @feeder.pop_front()
  none
}

fn Sorter.mishap(self, letter: Letter) -> Mishap? {
  flaw = try @flaws.get(letter.id)
  if flaw.pass == @pass and not @cured.has(letter.id) { flaw.mishap } else { none }
}

// The letter joins the rejects.
pub fn Sorter.clear_jam(edit self) {
  letter = @jam else fail Refusal.no_jam
  @rejects.push(Reject { letter, mishap: :jammed })
  @jam = none
}

pub spec fn with_id(rejects: [Reject], id: Int) -> Reject? {
  rejects.first_where(reject => reject.letter.id == id)
}

// Returns where a letter is among these rejects.
pub fn find_reject(rejects: [Reject], id: Int) -> Size {
  rejects.find_where(reject => reject.letter.id == id) else fail Refusal.not_reject(id)
}

// Puts a reject at the back of the feeder. If its own flaw was the cause, it loses that flaw.
pub fn Sorter.send_back(edit self, id: Int) {
  require @pass is :first
  claim if fails { identical(self, old self) }
  claim succeeds == (with_id(old @rejects, id) is not none)
  claim every other: Int {
    other == id or with_id(@rejects, other) == with_id(old @rejects, other)
  }

  claim if succeeds {
    (old @rejects).find_where(reject => reject.letter.id == id) is some(at)
      and @rejects == (old @rejects).without(at)
      and @feeder.items() == (old @feeder).items() + [(old @rejects)[at].letter]
      and every other: Size {
        @cured.has(other)
          == ((old @cured).has(other) or (other == id and (old @rejects)[at].carried_by is none))
      }
  }

  prove every other: Int {
    every at, reject in @rejects {
      reject.letter.id == other or with_id(@rejects.without(at), other) == with_id(@rejects, other)
    }
  }

  reject = @rejects.remove(find_reject(@rejects, id))
  if reject.carried_by is none { @cured.add(reject.letter.id) }
  @feeder.push_back(reject.letter)
}

pub fn Sorter.is_full(self, bin: Size) -> Bool {
  require bin < @bins.size

  @bins[bin].size >= @capacity
}

pub spec fn Sorter.has_mail_in(self, bin: Size) -> Bool { bin < @bins.size and @bins[bin].size > 0 }

pub fn Sorter.bins_with_mail(self) -> List<Size> {
  List.filled_by<Size>(@bins.size, bin => bin).filter(bin => not @bins[bin].is_empty())
}

pub fn Sorter.sweep(edit self, bin: Size) -> SweptTo {
  claim succeeds == (old self).has_mail_in(bin)
  claim every other: Size {
    other == bin or @has_mail_in(other) == (old self).has_mail_in(other)
  }

  if bin >= @bins.size { fail Refusal.no_such_bin }
  if @bins[bin].is_empty() { fail Refusal.empty_bin }

  letters = @bins[bin].take()
  match @pass {
    :first => {
      number = @rack.size + 1  // No tray leaves the rack in this pass.
      @rack.push(Tray { number, bin, letters })
      :tray
    }
    :second => {
      @shelves[bin].append(letters)
      :shelf
    }
  }
}

// Begins the second pass if the first is over, and returns whether it did.
pub fn Sorter.try_second_pass(edit self) -> Bool {
  if @pass is :second or not @is_clear() { return false }
  @pass = :second
  true
}

pub spec fn Sorter.can_feed(self, number: Int) -> Bool {
  @pass is :second and any tray in @rack { tray.number == number }
}

// Returns where a tray is on the rack, if it may be fed now.
pub fn Sorter.find_tray(self, number: Int) -> Size {
  if @pass is :first { fail Refusal.first_pass_unfinished }
  @rack.find_where(tray => tray.number == number) else fail Refusal.no_such_tray(number)
}

// Puts a tray's letters on the feeder, behind any that are there already. A misplaced tray
// is still fed, and its report is returned. The order of one bin's trays doesn't matter, since any
// two of their letters that meet in a bin again are for the same stop.
pub fn Sorter.feed_tray(edit self, number: Int) -> Misplaced? {
  // The tray is reported exactly when one from a lower bin was waiting.
  claim if (old @rack).first_where(tray => tray.number == number) is some(fed)
      and old @pass is :second {
    succeeds
      and @misplaced.size
        == old @misplaced.size + Int(any other in old @rack { other.bin < fed.bin })
  }

  claim if succeeds {
    @misplaced == if result is some(report) { old @misplaced + [report] } else { old @misplaced }
  }

  // The report names this tray, and a waiting one from the lowest bin.
  claim every report in @misplaced[old @misplaced.size..] {
    report.tray == number and any due in @rack {
      due.number == report.due and every other in old @rack { due.bin <= other.bin }
    }
  }

  // Just this tray leaves the rack, and its letters keep their order and are noted.
  claim if succeeds {
    (old @rack).find_where(tray => tray.number == number) is some(at)
      and @rack == (old @rack).without(at)
      and @feeder.items() == (old @feeder).items() + (old @rack)[at].letters
      and @fed.last() is some(fed)
      and is_as_fed((old @rack)[at], fed)
      and identical(@fed, old @fed + [fed])
  }

  claim succeeds == (old self).can_feed(number)
  claim every other: Int {
    if other != number and (old self).can_feed(other) { @can_feed(other) }
  }

  claim @rejects == old @rejects and @jam == old @jam
  claim if fails { identical(self, old self) }

  tray = @rack.remove(@find_tray(number))
  push_all(edit @feeder, tray.letters)
  @fed.push(FedTray {
    number: tray.number,
    bin: tray.bin,
    size: tray.letters.size,
    letters: proof_only(tray.letters),
  })

  due = try @rack.min_by(other => other.bin)
  if due.bin >= tray.bin { return none }
  report = Misplaced { tray: tray.number, due: due.number }
  @misplaced.push(report)
  report
}

fn push_all(edit feeder: Deque<Letter>, letters: [Letter]) {
  claim feeder.items() == (old feeder).items() + letters

  for letter in letters { feeder.push_back(letter) }
}

fn Sorter.is_clear(self) -> Bool {
  @feeder.is_empty() and @jam is none and @bins.all(bin => bin.is_empty())
}

pub fn Sorter.is_finished(self) -> Bool { @pass is :second and @rack.is_empty() and @is_clear() }

// The second pass's letters, from the first bin to the last.
pub fn Sorter.output(self) -> List<Letter> {
  // At the end, each letter is here, unless it's among the rejects or was filed.
  claim if @is_finished() {
    every letter: Letter {
      result.count_of(letter) + times_rejected(@rejects, letter) + @filed.count_of(letter)
        == @copies(letter)
    }
  }

  // If no tray was misplaced, it's in exact delivery order.
  claim if @misplaced.size == 0 { in_walking_order(result) }

  // It has no letter that's still unreadable or jams.
  claim all_get_through(@flaws, @cured, :second, result)

  prove if @misplaced.size == 0 { in_first_bin_order(@plan, letters_of(@fed)) } by {
    trays_in_sequence_give_bin_order(@plan, @fed)
  }

  prove if @misplaced.size == 0 { in_walking_order(@shelves.flat_map(shelf => shelf)) } by {
    joined_shelves_are_in_order(@plan, @shelves)
  }

  @shelves.flat_map(shelf => shelf)
}
