// A job is an upload or a read that has no answer yet. It waits in a queue until there's room for
// it, and is then *open*: it has been sent, and is retried until it's answered.
import ./chains { Chain, DiskId }
import ./clusters { Request }
import ./mail { Answer, Read }
import ./takes { Take }

pub const retry_after = 500ms

// A queue's further jobs wait their turn, so that an outage doesn't end in a flood of retries.
pub const max_open_jobs = 64

pub type Job = upload(Take, made_at: Duration) | read(Read, first_asked: DiskId?)

pub spec fn Job.uploads(self, recording: Take) -> Bool {
  self is :upload(sent, _) and sent == recording
}

fn Job.request(self, chain: Chain, is_retry: Bool) -> Request? {
  match self {
    :upload(recording, _) => :upload((try chain.members.first()).node, recording)
    :read(wanted, some(node)) if not is_retry => :read(node, wanted)
    :read(wanted, _) => :read((try chain.members.last()).node, wanted)
  }
}

fn Job.is_answered_by(self, answer: Answer) -> Bool {
  match answer {
    :saved(id, _) => self is :upload(recording, _) and recording.id == id
    :found(wanted, _) | :no_such_take(wanted) => self is :read(asked, _) and asked == wanted
  }
}

data OpenJob { job: Job, retry_at: Duration }

// The open jobs of one queue.
pub type OpenJobs {
  pub readonly retries: Size = 0,
  jobs: List<OpenJob> = [],
  quiet_until: Duration = 0s,  // no retry is due before then
}

pub fn OpenJobs.new() -> OpenJobs { OpenJobs {} }

pub spec fn OpenJobs.is_uploading(self, recording: Take) -> Bool {
  any open in @jobs { open.job.uploads(recording) }
}

pub fn OpenJobs.size(self) -> Size { @jobs.size }

pub fn OpenJobs.has_room(self) -> Bool { @jobs.size < max_open_jobs }

// Returns the job's first attempt, unless the chain has no node to send it to.
pub fn OpenJobs.add(edit self, take job: Job, chain: Chain, now: Duration) -> Request? {
  request = job.request(chain, is_retry: false)
  @jobs.push(OpenJob { job, retry_at: now + retry_after })
  request
}

// Returns the retries that are due.
pub fn OpenJobs.retry(edit self, chain: Chain, now: Duration) -> List<Request> {
  claim every recording: Take {
    @is_uploading(recording) == (old self).is_uploading(recording)
  }

  claim every request in result {
    if request is :upload(_, recording) { @is_uploading(recording) }
  }

  var requests = List<Request>()
  if now < @quiet_until { return requests }
  @quiet_until = now + retry_after
  for edit open in @jobs {
    if now >= open.retry_at {
      if open.job.request(chain, is_retry: true) is some(request) { requests.push(request) }
      open.retry_at = now + retry_after
      @retries += 1
    }

    @quiet_until = min(@quiet_until, open.retry_at)
  }

  requests
}

// Takes out the oldest job that this answers.
pub fn OpenJobs.close(edit self, answer: Answer) -> Job? {
  position = try @jobs.find_where(open => open.job.is_answered_by(answer))
  @jobs.remove(position).job
}
