// What the trainee does with the rejects, to get them to their carriers.
import ./job { Job }
import ./protocol { Recovery }
import ./reports
import ./routes { Routes }

// Returns the reply.
pub fn run(edit job: Job, routes: Routes, recovery: Recovery) -> Text {
  claim job.continues(old job)
  claim if fails { identical(job, old job) }

  match recovery {
    :refeed(ids) => {
      job.refeed(ids)
      "OK feeder {job.sorter.feeder.size}\n"
    }
    :key(id, address) => {
      job.key(id, if address is some(typed) { routes.find_stop(typed) } else { none })
      "OK feeder {job.sorter.feeder.size}\n"
    }
    :file(ids) => {
      earlier = job.filed.size
      job.file(ids)
      reports.filed(job, earlier)
    }
    :file_all => {
      earlier = job.filed.size
      job.file_all()
      reports.filed(job, earlier)
    }
  }
}
