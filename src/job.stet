// One load of mail, from its first run through the sorter until its rejects are filed.
import ./batch
import ./mail { Letter, Mail, in_walking_order }
import ./refusal { Refusal }
import ./sorter {
  Halt, Misplaced, Reject, Sorter, SweptTo, all_get_through, find_reject, gets_through,
  have_true_reasons, times_rejected, with_id,
}

pub type Job {
  pub readonly sorter: Sorter,

  // During a rerun, the finished mail with gaps for the letters that are in the sorter.
  pub readonly kept: List<Letter?> = [],
  pub readonly reruns: Size = 0,
}
  claim if @reruns == 0 { @kept.size == 0 }
  claim every letter: Letter { @copies(letter) == 0 or letter.stop < @sorter.plan.stops }

  // During a rerun the sorter runs exactly the batch, and has no flaws that could hold any back.
  claim if @reruns > 0 { @sorter.flaws.size == 0 }
  claim if @reruns > 0 {
    any spoiled: List<Letter> { @is_rerunning(spoiled) }
  }

  // A job keeps the mail and the machine that it began with.
  claim every method { @continues(old self) }

spec fn Job.is_rerunning(self, spoiled: [Letter]) -> Bool {
  batch.is_kept_from(@kept, spoiled) and every letter: Letter {
    @sorter.copies_in_run(letter) == batch.at_gaps(@kept, spoiled).count_of(letter)
  }
}

// How many times a letter is found, in the sorter or out of it.
pub spec fn Job.copies(self, letter: Letter) -> Int {
  @sorter.copies(letter) + @kept.count_of(letter)
}

// Whether the job holds exactly these letters, and has treated them as their flaws say.
pub spec fn Job.is_sorting(self, loaded: Mail) -> Bool {
  (every letter: Letter { @copies(letter) == loaded.letters.count_of(letter) })
    and have_true_reasons(loaded.flaws, @sorter.rejects)
    and if @reruns == 0 {
      identical(@sorter.flaws, loaded.flaws)
    } else {
      every letter: Letter {
        if @sorter.copies_in_run(letter) + @kept.count_of(letter) > 0 {
          gets_through(loaded.flaws, @sorter.cured, :second, letter)
        }
      }
    }
}

pub spec fn Job.continues(self, earlier: Job) -> Bool {
  identical(@sorter.plan, earlier.sorter.plan)
    and @sorter.capacity == earlier.sorter.capacity
    and every loaded: Mail {
      if earlier.is_sorting(loaded) { @is_sorting(loaded) }
    }
}

pub fn Job.new(take sorter: Sorter) -> Job { Job { sorter } }

// The sorter is only worked through these, so that no caller can swap it for one with other mail.
pub fn Job.start(edit self) -> Halt { @sorter.start() }
pub fn Job.clear_jam(edit self) { @sorter.clear_jam() }
pub fn Job.sweep(edit self, bin: Size) -> SweptTo { @sorter.sweep(bin) }
pub fn Job.try_second_pass(edit self) -> Bool { @sorter.try_second_pass() }
pub fn Job.unfeed(edit self, numbers: [Int]) -> List<Misplaced> { @sorter.unfeed(numbers) }

// Whether each of these trays can be fed, and is named once.
pub spec fn Job.can_feed(self, numbers: [Int]) -> Bool {
  every j, number in numbers {
    @sorter.can_feed(number) and every i in 0..j { numbers[i] != number }
  }
}

// Whether just these trays have stopped waiting to be fed.
pub spec fn Job.has_fed(self, earlier: Job, numbers: [Int]) -> Bool {
  every number: Int {
    @sorter.can_feed(number) == (earlier.sorter.can_feed(number) and not numbers.has(number))
  }
}

// Puts trays on the feeder. Like unfeed, it returns the new reports.
pub fn Job.feed(edit self, numbers: [Int]) -> List<Misplaced> {
  claim succeeds == (old self).can_feed(numbers)
  claim if fails { identical(self, old self) }

  claim if succeeds { @has_fed(old self, numbers) }
  claim if succeeds { @sorter.misplaced == old @sorter.misplaced + result }

  // All the trays are checked first, so that a refusal feeds none of them.
  for at, number in numbers {
    invariant @can_feed(numbers[..at])

    _ = @sorter.find_tray(number)
    if numbers[..at].has(number) { fail Refusal.tray_twice_in_feed(number) }
  }

  var new_reports = List<Misplaced>()
  for at, number in numbers {
    invariant @has_fed(old self, numbers[..at])

    if @sorter.feed_tray(number) is some(report) { new_reports.push(report) }
  }

  new_reports
}

// The reject with this id, among those that can still go back on the feeder.
pub spec fn Job.returnable(self, id: Int) -> Reject? {
  if @reruns > 0 or @sorter.pass is :second { return none }
  with_id(@sorter.rejects, id)
}

// Whether just these rejects have gone to the back of the feeder, in this order, and just those
// that were rejected for their own flaws have been cured.
pub spec fn Job.has_sent_back(self, earlier: Job, ids: [Int]) -> Bool {
  @sorter.feeder.items().map(letter => Int(letter.id))
      == earlier.sorter.feeder.items().map(letter => Int(letter.id)) + ids
    and (every reject in earlier.sorter.rejects {
      @sorter.rejects.has(reject) or ids.has(reject.letter.id)
    })
    and every id: Size {
      @sorter.cured.has(id)
        == (earlier.sorter.cured.has(id)
          or (ids.has(id) and earlier.returnable(id) is some(reject) and reject.carried_by is none))
    }
}

pub spec fn Job.can_refeed(self, ids: [Int]) -> Bool {
  @reruns == 0 and @sorter.pass is :first and every j, id in ids {
    @returnable(id) is some(reject) and reject.mishap is :doubled | :jammed and not ids[..j].has(id)
  }
}

// Puts doubled or jammed rejects at the back of the feeder.
pub fn Job.refeed(edit self, ids: [Int]) {
  claim if fails { identical(self, old self) }
  claim succeeds == (old self).can_refeed(ids)
  claim if succeeds { @has_sent_back(old self, ids) }

  @check_first_pass()

  // All the letters are checked first, so that a refusal feeds none of them.
  for at, id in ids {
    invariant @can_refeed(ids[..at])

    reject = @sorter.rejects[find_reject(@sorter.rejects, id)]
    if ids[..at].has(id) { fail Refusal.letter_named_twice(id) }
    if reject.mishap is :unreadable { fail Refusal.needs_keying(id) }
  }

  for at, id in ids {
    invariant every other: Int {
      ids[..at].has(other) or @returnable(other) == (old self).returnable(other)
    }

    invariant @has_sent_back(old self, ids[..at])

    prove @returnable(id) == (old self).returnable(id) and @returnable(id) is not none
    @sorter.send_back(id)
  }
}

// Puts an unreadable reject at the back of the feeder, if the stop that was typed is its own.
pub fn Job.key(edit self, id: Int, stop: Size?) {
  claim if fails { identical(self, old self) }
  claim succeeds
    == ((old self).returnable(id) is some(reject)
      and reject.mishap is :unreadable
      and stop == reject.letter.stop)
  claim if succeeds { @has_sent_back(old self, [id]) }

  @check_first_pass()
  reject = @sorter.rejects[find_reject(@sorter.rejects, id)]
  if reject.mishap is not :unreadable { fail Refusal.needs_refeeding(id) }
  if stop != reject.letter.stop { fail Refusal.wrong_address(id) }
  @sorter.send_back(id)
}

// A reject that went back any later would miss a pass, or have no gap to go into.
fn Job.check_first_pass(self) {
  if @reruns > 0 or @sorter.pass is :second { fail Refusal.too_late }
}

pub spec fn Job.is_in_order(self) -> Bool {
  @finished_mail() returns finished and in_walking_order(finished)
}

pub spec fn Job.can_file(self, ids: [Int]) -> Bool { @is_in_order() and @sorter.can_file(ids) }

// Puts rejects into the finished mail by hand.
pub fn Job.file(edit self, ids: [Int]) {
  claim if fails { identical(self, old self) }
  claim succeeds == (old self).can_file(ids)
  claim if succeeds { @sorter.has_filed(old @sorter, ids) }

  @check_mail_in_order()
  @sorter.file(ids)
}

pub fn Job.file_all(edit self) {
  claim if fails { identical(self, old self) }
  claim succeeds == ((old self).is_in_order() and old @sorter.rejects.size > 0)
  claim if succeeds { @sorter.rejects.size == 0 }

  @check_mail_in_order()
  @sorter.file_all()
}

fn Job.check_mail_in_order(self) {
  if not batch.pull(@finished_mail()).batch.is_empty() { fail Refusal.out_of_order }
}

// The mail as it would go to the carriers.
pub fn Job.finished_mail(self) -> List<Letter> {
  claim fails == not @sorter.is_finished()

  // A run with no misplaced tray puts the mail right, whatever happened in the runs before it.
  claim if succeeds and @sorter.misplaced.size == 0 { in_walking_order(result) }

  // Each letter either goes to its carrier or is among the rejects.
  claim if succeeds {
    every letter: Letter {
      result.count_of(letter) + times_rejected(@sorter.rejects, letter) == @copies(letter)
    }
  }

  // Filing leaves the mail in order. At each stop the machine's letters come first, as they came
  // out, and then those that were filed, as they were named.
  claim if succeeds and @sorter.filed.size > 0 {
    in_walking_order(result)
      and @machine_mail() returns sorted
      and keeps_ties(result, sorted + @sorter.filed, (a, b) => a.stop < b.stop)
  }

  sorted = @machine_mail()
  if @sorter.filed.is_empty() { return sorted }

  // Letters are only filed into mail that's in order. So a stable sort puts each just behind the
  // last for its own stop or an earlier one, and moves no other.
  (sorted + @sorter.filed).sorted_by(letter => letter.stop)
}

// The finished mail, without the letters that were filed by hand.
pub fn Job.machine_mail(self) -> List<Letter> {
  claim fails == not @sorter.is_finished()
  claim if succeeds and @sorter.misplaced.size == 0 { in_walking_order(result) }
  claim if succeeds {
    every letter: Letter {
      result.count_of(letter)
          + @sorter.filed.count_of(letter)
          + times_rejected(@sorter.rejects, letter)
        == @copies(letter)
    }
  }

  // No rerun lets in a letter that's still unreadable or jams.
  claim every loaded: Mail {
    if succeeds and @is_sorting(loaded) {
      all_get_through(loaded.flaws, @sorter.cured, :second, result)
    }
  }

  if not @sorter.is_finished() { fail Refusal.unfinished }
  output = @sorter.output()
  if @reruns == 0 { return output }

  prove every spoiled: List<Letter> {
    if @is_rerunning(spoiled) { is_permutation(output, batch.at_gaps(@kept, spoiled)) }
  }

  mended = batch.put_back(@kept, output)
  prove every spoiled: List<Letter> {
    if @is_rerunning(spoiled) and in_walking_order(output) { in_walking_order(mended) }
  } by {
    batch.rerun_mends_order(spoiled, @kept, output)
  }

  mended
}

// Puts the batch on the feeder for two more passes. Its letters have each got through both, so
// they have no flaws this time, and every gap will be filled.
pub fn Job.rerun(edit self) {
  claim every letter: Letter { @copies(letter) == (old self).copies(letter) }

  // Finished mail can be rerun exactly when it's out of order, and then just its batch is fed.
  claim if (old self).finished_mail() returns finished { fails == in_walking_order(finished) }
  claim if succeeds {
    (old self).finished_mail() returns finished
      and batch.is_kept_from(@kept, finished)
      and @sorter.feeder.items() == batch.at_gaps(@kept, finished)
      and @sorter.misplaced.size == 0
  }

  finished = @finished_mail()
  pulled = batch.pull(finished)
  if pulled.batch.is_empty() { fail Refusal.in_order }

  @sorter = @sorter.for_rerun(pulled.batch)
  @kept = pulled.kept
  @reruns = Size.of(@reruns + 1) else too_many_reruns()

  // This is the spoiled mail that Job's claim about a rerun asks for.
  prove @is_rerunning(finished)
}

pub fn too_many_reruns() -> never { panic("a job has had 2^56 reruns") }
