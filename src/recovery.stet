// What the trainee does with the rejects, to get them to their carriers.
import ./job { Job }
import ./protocol { Recovery }

// Returns the reply.
pub fn run(edit job: Job, recovery: Recovery) -> Text {
  claim job.continues(old job)
  claim if fails { identical(job, old job) }

  match recovery {
    :refeed(ids) => {
      job.refeed(ids)
      "OK feeder {job.sorter.feeder.size}\n"
    }
  }
}
