// What the trainee does at the machine, and what the machine says about it.
import ./job { Job }
import ./mail { in_walking_order }
import ./protocol { Operation }
import ./refusal { Refusal }
import ./reports
import ./sorter { Reject, reports_kept }

// Returns the reply: a line for each thing that happened, and then OK.
pub fn run(edit job: Job, operation: Operation) -> Text {
  claim job.continues(old job)
  claim if fails { identical(job, old job) }

  // Whatever the machine is ready for is accepted and done, and nothing else is.
  claim succeeds == is_ready_for(old job, operation)
  claim if succeeds { has_carried_out(old job, job, operation) }

  // The trainee is never left waiting for a pass to begin or end.
  claim if succeeds { job.sorter.is_finished() or has_work_left(job) }

  // No work at the machine takes a letter from the rejects, cures one or files one.
  claim (old job.sorter.rejects).is_prefix_of(job.sorter.rejects)
  claim identical(job.sorter.cured, old job.sorter.cured)
    and job.sorter.filed == old job.sorter.filed

  // The trainee is told of each new report, and only FEED and UNFEED make one.
  claim if succeeds and operation is :feed(_) {
    new_report_lines(old job, job, []).is_prefix_of(result.bytes)
  }

  claim if succeeds and operation is :unfeed(trays) {
    result.bytes.contains(new_report_lines(old job, job, trays))
  }

  claim operation is :feed(_) | :unfeed(_) | :rerun
    or job.sorter.misplaced == old job.sorter.misplaced

  if job.sorter.is_finished() and operation is not :rerun { fail Refusal.finished }

  var events = ""
  outcome = match operation {
    :start => start(edit job, edit events)
    :sweep(bin) => sweep(edit job, [bin], edit events)
    :sweep_all => sweep(edit job, job.sorter.bins_with_mail(), edit events)
    :feed(trays) => feed(edit job, trays, edit events)
    :unfeed(trays) => unfeed(edit job, trays, edit events)
    :clear => {
      job.clear_jam()
      events.add(reject_line(job.sorter.rejects[job.sorter.rejects.size - 1]))
      "cleared"
    }
    :rerun => {
      job.rerun()
      "feeder {job.sorter.feeder.size}"
    }
  }

  if job.try_second_pass() { events.add("second-pass trays {job.sorter.rack.size}\n") }
  if job.sorter.is_finished() {
    events.add("finished {reports.verdict(job.finished_mail())}\n")
  }

  // Without this step, the proof that there's work left takes a long search.
  prove if job.sorter.pass is :second and job.sorter.rack.first() is some(tray) {
    job.sorter.can_feed(tray.number)
  }

  events + "OK {outcome}\n"
}

pub spec fn is_ready_for(job: Job, operation: Operation) -> Bool {
  match operation {
    :start => not job.sorter.is_finished()
    :sweep(bin) => job.sorter.has_mail_in(bin)
    :sweep_all => any bin in job.sorter.bins { bin.size > 0 }
    :feed(trays) => not job.sorter.is_finished() and job.can_feed(trays)
    :unfeed(trays) => not job.sorter.is_finished() and job.sorter.can_unfeed(trays)
    :clear => job.sorter.jam is not none
    :rerun => job.finished_mail() returns finished and not in_walking_order(finished)
  }
}

pub spec fn has_carried_out(earlier: Job, job: Job, operation: Operation) -> Bool {
  match operation {
    :start => job.sorter.has_cause_to_stop()
    :sweep(bin) => not job.sorter.has_mail_in(bin)
    :sweep_all => every bin: Size { not job.sorter.has_mail_in(bin) }
    :feed(trays) => every number in trays { not job.sorter.can_feed(number) }
    :unfeed(trays) => job.sorter.has_taken_back(earlier.sorter, trays)
    :clear => job.sorter.jam is none
    :rerun => job.reruns == earlier.reruns + 1
  }
}

// Whether there's a letter to run, a jam to clear, a bin to sweep or a tray that can be fed.
pub spec fn has_work_left(job: Job) -> Bool {
  job.sorter.feeder.size > 0
    or job.sorter.jam is not none
    or (any bin in job.sorter.bins { bin.size > 0 })
    or any tray in job.sorter.rack { job.sorter.can_feed(tray.number) }
}

// The lines for the reports that the earlier job didn't have, once these trays were taken back.
pub spec fn new_report_lines(earlier: Job, job: Job, taken_back: [Int]) -> [u8] {
  known = min(reports_kept(earlier.sorter.misplaced, taken_back).size, job.sorter.misplaced.size)
  reports.misplaced_text(job.sorter.misplaced[known..])
}

fn reject_line(reject: Reject) -> Text {
  "rejected letter {reject.letter.id} {reject.mishap.name}\n"
}

fn start(edit job: Job, edit events: Text) -> Text {
  claim job.continues(old job)
  claim job.sorter.has_cause_to_stop()

  already_rejected = job.sorter.rejects.size
  halt = job.start()
  for reject in job.sorter.rejects[already_rejected..] { events.add(reject_line(reject)) }
  for bin in 0..job.sorter.bins.size {
    if job.sorter.is_full(bin) { events.add("full bin {bin + 1}\n") }
  }

  match halt {
    :out_of_mail => "feeder-empty"
    :bin_full(bin) => "bin-full bin {bin + 1} feeder {job.sorter.feeder.size}"
    :jam(letter) => "jam letter {letter.id} feeder {job.sorter.feeder.size}"
  }
}

fn sweep(edit job: Job, bins: [Size], edit events: Text) -> Text {
  // Of several bins, none may be refused, since those before it would already have been swept.
  proved require bins.size <= 1 or every j, bin in bins {
    job.sorter.has_mail_in(bin) and every i in 0..j { bins[i] != bin }
  }

  claim job.continues(old job)
  claim if fails { identical(job, old job) }
  claim succeeds == (bins.size > 0 and (old job).sorter.has_mail_in(bins[0]))
  claim if succeeds {
    every bin: Size {
      job.sorter.has_mail_in(bin) == ((old job).sorter.has_mail_in(bin) and not bins.has(bin))
    }
  }

  if bins.is_empty() { fail Refusal.empty_bin }

  for at, bin in bins {
    invariant at > 0 or identical(job, old job)
    invariant at == 0 or (old job).sorter.has_mail_in(bins[0])
    invariant every other: Size {
      job.sorter.has_mail_in(other)
        == ((old job).sorter.has_mail_in(other) and not bins[..at].has(other))
    }

    events.add(match job.sweep(bin) {
      :tray => reports.tray_line(job.sorter.rack[job.sorter.rack.size - 1])
      :shelf => "shelf bin {bin + 1} letters {job.sorter.shelves[bin].size}\n"
    })
  }

  "swept {bins.size}"
}

fn feed(edit job: Job, trays: [Int], edit events: Text) -> Text {
  claim job.continues(old job)
  claim if fails { identical(job, old job) }
  claim succeeds == (old job).can_feed(trays)
  claim if succeeds {
    job.has_fed(old job, trays)
      and events.bytes == (old events).bytes + new_report_lines(old job, job, [])
  }

  new_reports = job.feed(trays)
  events.add(reports.misplaced_lines(new_reports))
  "feeder {job.sorter.feeder.size}"
}

fn unfeed(edit job: Job, trays: [Int], edit events: Text) -> Text {
  claim job.continues(old job)
  claim if fails { identical(job, old job) }
  claim succeeds == (old job).sorter.can_unfeed(trays)
  claim if succeeds {
    job.sorter.has_taken_back((old job).sorter, trays)
      and events.bytes.ends_with(new_report_lines(old job, job, trays))
  }

  new_reports = job.unfeed(trays)
  for number in trays {
    events.add(reports.tray_line(job.sorter.rack[job.sorter.find_tray(number)]))
  }

  events.add(reports.misplaced_lines(new_reports))
  "feeder {job.sorter.feeder.size}"
}
