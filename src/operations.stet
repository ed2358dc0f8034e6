// What the trainee does at the machine, and what the machine says about it.
import ./protocol { Operation }
import ./refusal { Refusal }
import ./reports
import ./sorter { Sorter }

// Returns the reply: a line for each thing that happened, and then OK.
pub fn run(edit sorter: Sorter, operation: Operation) -> Text {
  if sorter.is_finished() { fail Refusal.finished }

  var events = ""
  earlier_rejects = sorter.rejects.size
  outcome = match operation {
    :start => start(edit sorter, edit events)
    :sweep(bin) => sweep(edit sorter, [bin], edit events)
    :sweep_all => sweep(edit sorter, sorter.bins_with_mail(), edit events)
    :feed(trays) => feed(edit sorter, trays, edit events)
    :clear => {
      sorter.clear_jam()
      "cleared"
    }
  }

  for reject in sorter.rejects[earlier_rejects..] {
    events.add("rejected letter {reject.letter.id} {reject.mishap.name}\n")
  }

  if sorter.try_second_pass() { events.add("second-pass trays {sorter.rack.size}\n") }
  if sorter.is_finished() { events.add("finished letters {sorter.output().size}\n") }
  events + "OK {outcome}\n"
}

fn start(edit sorter: Sorter, edit events: Text) -> Text {
  halt = sorter.start()
  for bin in 0..sorter.bins.size {
    if sorter.is_full(bin) { events.add("full bin {bin + 1}\n") }
  }

  match halt {
    :out_of_mail => "feeder-empty"
    :bin_full(bin) => "bin-full bin {bin + 1} feeder {sorter.feeder.size}"
    :jam(letter) => "jam letter {letter.id} feeder {sorter.feeder.size}"
  }
}

fn sweep(edit sorter: Sorter, bins: [Size], edit events: Text) -> Text {
  if bins.is_empty() { fail Refusal.empty_bin }

  for bin in bins {
    events.add(match sorter.sweep(bin) {
      :tray => reports.tray_line(sorter.rack[sorter.rack.size - 1])
      :shelf => "shelf bin {bin + 1} letters {sorter.shelves[bin].size}\n"
    })
  }

  "swept {bins.size}"
}

fn feed(edit sorter: Sorter, trays: [Int], edit events: Text) -> Text {
  // All the trays are checked first, so that a refusal feeds none of them.
  for at, number in trays {
    _ = sorter.find_tray(number)
    if trays[..at].has(number) { fail Refusal.tray_named_twice(number) }
  }

  earlier = sorter.misplaced.size
  for number in trays { sorter.feed_tray(number) }
  for misplaced in sorter.misplaced[earlier..] { events.add(reports.misplaced_line(misplaced)) }
  "feeder {sorter.feeder.size}"
}
