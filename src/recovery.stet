// What the trainee does with the rejects, to get them to their carriers.
import ./job { Job }
import ./protocol { Recovery }
import ./routes { Routes }

// Returns the reply.
pub fn run(edit job: Job, routes: Routes, recovery: Recovery) -> Text {
  claim job.continues(old job)
  claim if fails { identical(job, old job) }

  match recovery {
    :refeed(ids) => {
      job.refeed(ids)
      "OK feeder {job.sorter.feeder.size}\n"
    }
    :key(id, address) => {
      job.key(id, if address is some(typed) { routes.find_stop(typed) } else { none })
      "OK feeder {job.sorter.feeder.size}\n"
    }
  }
}
