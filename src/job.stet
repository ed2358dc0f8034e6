// One load of mail, from its first run through the sorter to its last rerun.
import ./batch
import ./mail { Letter, in_walking_order }
import ./refusal { Refusal }
import ./sorter { Reject, Sorter }

pub type Job {
  pub sorter: Sorter,

  // During a rerun, the finished mail with gaps for the letters that are in the sorter.
  pub readonly kept: List<Letter?> = [],
  pub readonly earlier_rejects: List<Reject> = [],
  pub readonly reruns: Size = 0,
}
  claim if @reruns == 0 { @kept.size == 0 }

// How many times a letter is found, in the sorter or out of it.
pub spec fn Job.copies(self, letter: Letter) -> Int {
  @sorter.copies(letter)
    + @kept.count_of(letter)
    + @earlier_rejects.count(reject => reject.letter == letter)
}

pub fn Job.new(take sorter: Sorter) -> Job { Job { sorter } }

// The mail as it would go to the carriers.
pub fn Job.finished_mail(self) -> List<Letter> {
  claim fails == not @sorter.is_finished()
  claim if succeeds and @reruns == 0 and @sorter.misplaced.size == 0 { in_walking_order(result) }

  // Each letter either goes to its carrier or is among the rejects.
  claim if succeeds {
    every letter: Letter {
      result.count_of(letter)
          + (@earlier_rejects + @sorter.rejects).count(reject => reject.letter == letter)
        == @copies(letter)
    }
  }

  if not @sorter.is_finished() { fail Refusal.unfinished }
  if @reruns == 0 { @sorter.output() } else { batch.put_back(@kept, @sorter.output()) }
}

// Puts the batch on the feeder for two more passes. Its letters have been through both without a
// mishap, so they have no flaws this time, and every gap will be filled.
pub fn Job.rerun(edit self) {
  claim every letter: Letter { @copies(letter) == (old self).copies(letter) }

  pulled = batch.pull(@finished_mail())
  if pulled.batch.is_empty() { fail Refusal.in_order }

  @earlier_rejects.extend(@sorter.rejects)
  @sorter = Sorter(@sorter.plan, @sorter.capacity, pulled.batch, Map())
  @kept = pulled.kept
  @reruns += 1
}
