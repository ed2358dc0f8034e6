// What the trainee does at the machine, and what the machine says about it.
import ./job { Job }
import ./protocol { Operation }
import ./refusal { Refusal }
import ./reports
import ./sorter { Reject, Sorter }

// Returns the reply: a line for each thing that happened, and then OK.
pub fn run(edit job: Job, operation: Operation) -> Text {
  if job.sorter.is_finished() and operation is not :rerun { fail Refusal.finished }

  var events = ""
  outcome = match operation {
    :start => start(edit job.sorter, edit events)
    :sweep(bin) => sweep(edit job.sorter, [bin], edit events)
    :sweep_all => sweep(edit job.sorter, job.sorter.bins_with_mail(), edit events)
    :feed(trays) => feed(edit job.sorter, trays, edit events)
    :clear => {
      job.sorter.clear_jam()
      events.add(reject_line(job.sorter.rejects[job.sorter.rejects.size - 1]))
      "cleared"
    }
    :rerun => {
      job.rerun()
      "feeder {job.sorter.feeder.size}"
    }
  }

  if job.sorter.try_second_pass() { events.add("second-pass trays {job.sorter.rack.size}\n") }
  if job.sorter.is_finished() {
    events.add("finished {reports.verdict(job.finished_mail())}\n")
  }

  events + "OK {outcome}\n"
}

fn reject_line(reject: Reject) -> Text {
  "rejected letter {reject.letter.id} {reject.mishap.name}\n"
}

fn start(edit sorter: Sorter, edit events: Text) -> Text {
  earlier = sorter.rejects.size
  halt = sorter.start()
  for reject in sorter.rejects[earlier..] { events.add(reject_line(reject)) }
  for bin in 0..sorter.bins.size {
    if sorter.is_full(bin) { events.add("full bin {bin + 1}\n") }
  }

  match halt {
    :out_of_mail => "feeder-empty"
    :bin_full(bin) => "bin-full bin {bin + 1} feeder {sorter.feeder.size}"
    :jam(letter) => "jam letter {letter.id} feeder {sorter.feeder.size}"
  }
}

fn sweep(edit sorter: Sorter, bins: [Size], edit events: Text) -> Text {
  if bins.is_empty() { fail Refusal.empty_bin }

  for bin in bins {
    events.add(match sorter.sweep(bin) {
      :tray => reports.tray_line(sorter.rack[sorter.rack.size - 1])
      :shelf => "shelf bin {bin + 1} letters {sorter.shelves[bin].size}\n"
    })
  }

  "swept {bins.size}"
}

fn feed(edit sorter: Sorter, trays: [Int], edit events: Text) -> Text {
  // All the trays are checked first, so that a refusal feeds none of them.
  for at, number in trays {
    _ = sorter.find_tray(number)
    if trays[..at].has(number) { fail Refusal.tray_named_twice(number) }
  }

  earlier = sorter.misplaced.size
  for number in trays { sorter.feed_tray(number) }
  for misplaced in sorter.misplaced[earlier..] { events.add(reports.misplaced_line(misplaced)) }
  "feeder {sorter.feeder.size}"
}
