// What the trainee does with the rejects, to get them to their carriers.
import ./job { Job }
import ./operations { has_work_left }
import ./protocol { Recovery }
import ./reports
import ./routes { Routes }

// Returns the reply.
pub fn run(edit job: Job, routes: Routes, recovery: Recovery) -> Text {
  claim job.continues(old job)
  claim if fails { identical(job, old job) }

  // Whatever the rules allow is accepted and done, and nothing else is.
  claim succeeds == is_allowed(old job, routes, recovery)
  claim if succeeds { has_carried_out(old job, job, recovery) }

  // None of this changes a report of a misplaced tray, or the mail that the machine has finished.
  claim job.sorter.misplaced == old job.sorter.misplaced
  claim if (old job).machine_mail() returns before {
    job.machine_mail() returns after and after == before
  }

  // The trainee is never left waiting for a pass to begin or end.
  claim if (old job).sorter.is_finished() or has_work_left(old job) {
    job.sorter.is_finished() or has_work_left(job)
  }

  match recovery {
    :refeed(ids) => {
      job.refeed(ids)
      "OK feeder {job.sorter.feeder.size}\n"
    }
    :key(id, address) => {
      job.key(id, if address is some(typed) { routes.find_stop(typed) } else { none })
      "OK feeder {job.sorter.feeder.size}\n"
    }
    :file(ids) => {
      already_filed = job.sorter.filed.size
      job.file(ids)
      reports.filed(job, already_filed)
    }
    :file_all => {
      already_filed = job.sorter.filed.size
      job.file_all()
      reports.filed(job, already_filed)
    }
  }
}

pub spec fn is_allowed(job: Job, routes: Routes, recovery: Recovery) -> Bool {
  match recovery {
    :refeed(ids) => job.can_refeed(ids)
    :key(id, address) => job.returnable(id) is some(reject)
      and reject.mishap is :unreadable
      and address is some(typed)
      and routes.stops.get(reject.letter.stop) is some(stop)
      and stop.has_address(typed)
    :file(ids) => job.can_file(ids)
    :file_all => job.is_in_order() and job.sorter.rejects.size > 0
  }
}

pub spec fn has_carried_out(earlier: Job, job: Job, recovery: Recovery) -> Bool {
  match recovery {
    :refeed(ids) => job.has_sent_back(earlier, ids)
    :key(id, _) => job.has_sent_back(earlier, [id])
    :file(ids) => job.sorter.has_filed(earlier.sorter, ids) and job.is_in_order()
    :file_all => job.sorter.rejects.size == 0 and job.is_in_order()
  }
}
