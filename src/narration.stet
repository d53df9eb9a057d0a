// The narrators' side: they send uploads to the head and reads to the tail, and retry each one
// until it's answered.
import ./chains { Chain, DiskId }
import ./clusters { Request }
import ./mail { Answer, Read }
import ./takes { NarratorId, Take, TakeId }

const retry_after = 500ms

// A queue's further jobs wait their turn, so that an outage doesn't end in a flood of retries.
const max_open_jobs = 64

type Job = upload(Take, made_at: Duration) | read(Read, first_asked: DiskId?)
data OpenJob { job: Job, retry_at: Duration }

// A queue numbers its jobs in the order that they join it.
type Turn = Size

type Queue {
  waiting: Deque<Job?> = Deque(),  // A job that's withdrawn leaves a gap.
  gaps: Size = 0,
  first_turn: Turn = 0,  // of those that are waiting
  open: List<OpenJob> = [],
  retries: Size = 0,
  quiet_until: Duration = 0s,  // no retry is due before then
}
  claim @gaps == @waiting.count(job => job is none)

pub type Narrators {
  pub readonly uploads_made: Size = 0,
  pub readonly reads_made: Size = 0,
  // From an upload to its acknowledgment, with its time in the queue.
  pub readonly longest_upload: Duration? = none,
  chain: Chain,
  acknowledged: Set<TakeId> = Set(),

  // New takes may wait for copies without end, and mustn't hold up what needs only one.
  new_takes: Queue = Queue {},
  repeats: Queue = Queue {},
  reads: Queue = Queue {},

  // The turns in `new_takes` of each take that isn't yet acknowledged.
  turns: Map<TakeId, List<Turn>> = Map(),
}
  // No upload of an acknowledged take waits behind new takes, whenever it was made.
  claim every job in @new_takes.waiting {
    job is none or (job is some(:upload(recording, _)) and not @acknowledged.has(recording.id))
  }
  claim every at, job in @new_takes.waiting {
    if job is some(:upload(recording, _)) {
      @turns.get(recording.id) is some(turns)
        and any turn in turns { turn == @new_takes.first_turn + at }
    }
  }
  claim every method { @acknowledged.has_all(old @acknowledged) }

spec fn Job.uploads(self, recording: Take) -> Bool {
  self is :upload(sent, _) and sent == recording
}

spec fn Queue.is_uploading(self, recording: Take) -> Bool {
  (any place in @waiting { place is some(job) and job.uploads(recording) })
    or (any open in @open { open.job.uploads(recording) })
}

pub spec fn Narrators.is_uploading(self, recording: Take) -> Bool {
  @new_takes.is_uploading(recording)
    or @repeats.is_uploading(recording)
    or @reads.is_uploading(recording)
}

pub spec fn Narrators.uploads_only_made_up(self) -> Bool {
  every recording: Take {
    if @is_uploading(recording) { recording.is_made_up() }
  }
}

pub fn Narrators.new(chain: Chain) -> Narrators { Narrators { chain } }

pub fn Narrators.unanswered(self) -> Int { @new_takes.size() + @repeats.size() + @reads.size() }

pub fn Narrators.retries(self) -> Int { @new_takes.retries + @repeats.retries + @reads.retries }

pub fn Narrators.upload(edit self, take recording: Take, now: Duration) {
  id = recording.id
  if @acknowledged.has(id) {
    @repeats.add(:upload(recording, now))
  } else {
    turn = @new_takes.add(:upload(recording, now))
    @turns.get_or_insert(id, []).push(turn)
  }

  @uploads_made += 1
}

// A reader who is mistaken about the tail sends the first attempt to `first_asked`.
pub fn Narrators.read(edit self, reader: NarratorId, id: TakeId, first_asked: DiskId? = none) {
  @reads.add(:read(Read { reader, number: @reads_made, id }, first_asked))
  @reads_made += 1
}

pub fn Narrators.hear_order(edit self, chain: Chain) {
  if chain.epoch > @chain.epoch { @chain = chain }
}

// Closes the job that this answers. Returns false if there's none, as when an answer is repeated.
pub fn Narrators.hear_answer(edit self, answer: Answer, now: Duration) -> Bool {
  claim @unanswered() == (old self).unanswered() - (if result { 1 } else { 0 })
  claim if answer is :saved(id, _) { @acknowledged.has(id) }

  :saved(id, _) = answer else return @reads.close(answer) is not none
  @note_acknowledged(id)
  job = @new_takes.close(answer) else @repeats.close(answer)
  some(:upload(_, made_at)) = job else return false
  @longest_upload = max(@longest_upload else 0s, now - made_at)
  true
}

// The take's other uploads are now repeats. Those that are open wait behind nothing, so they stay.
fn Narrators.note_acknowledged(edit self, id: TakeId) {
  claim @unanswered() == (old self).unanswered() and @acknowledged.has(id)
  claim every recording: Take {
    @is_uploading(recording) == (old self).is_uploading(recording)
  }

  @acknowledged.add(id)
  turns = @turns.swap_remove(id) else return
  for done, turn in turns {
    invariant @unanswered() == (old self).unanswered()
    invariant @new_takes.first_turn == old @new_takes.first_turn
    invariant @new_takes.waiting.size == old @new_takes.waiting.size
    invariant every at, job in @new_takes.waiting {
      job is none
        or (job == (old @new_takes.waiting)[at]
          and every past in turns[..done] { past != @new_takes.first_turn + at })
    }

    if @new_takes.withdraw(turn) is some(job) { @repeats.add(job) }
  }
}

// Returns the first attempts and the retries that are due.
pub fn Narrators.requests(edit self, now: Duration) -> List<Request> {
  // A retry has the same name and bytes, and no upload is dropped or invented.
  claim every recording: Take {
    @is_uploading(recording) == (old self).is_uploading(recording)
  }

  claim every request in result {
    if request is :upload(_, recording) { @is_uploading(recording) }
  }

  retries = @retries()
  var requests = @new_takes.requests(@chain, now)
  requests += @repeats.requests(@chain, now)
  requests += @reads.requests(@chain, now)
  if @retries() > retries { requests.push(:which_chain) }  // The order may have changed.
  requests
}

fn Queue.size(self) -> Int { @waiting.size - @gaps + @open.size }

fn Queue.add(edit self, take job: Job) -> ignorable Turn {
  @waiting.push_back(job)
  @first_turn + @waiting.size - 1
}

// Takes a job out, if it's still waiting for its turn.
fn Queue.withdraw(edit self, turn: Turn) -> Job? {
  if turn < @first_turn { return none }
  job = try @waiting[turn - @first_turn].take()
  @gaps += 1
  job
}

fn Queue.close(edit self, answer: Answer) -> Job? {
  position = try @open.find_where(open => open.job.is_answered_by(answer))
  @open.remove(position).job
}

fn Queue.requests(edit self, chain: Chain, now: Duration) -> List<Request> {
  claim every recording: Take {
    @is_uploading(recording) == (old self).is_uploading(recording)
  }

  claim every request in result {
    if request is :upload(_, recording) { @is_uploading(recording) }
  }

  var requests = List<Request>()
  if now >= @quiet_until {
    @quiet_until = now + retry_after
    for edit open in @open {
      if now >= open.retry_at {
        if open.job.request(chain, is_retry: true) is some(request) { requests.push(request) }
        open.retry_at = now + retry_after
        @retries += 1
      }

      @quiet_until = min(@quiet_until, open.retry_at)
    }
  }

  while @open.size < max_open_jobs and @waiting.pop_front() is some(place) {
    @first_turn += 1
    job = place else {
      @gaps -= 1
      continue
    }

    if job.request(chain, is_retry: false) is some(request) { requests.push(request) }
    @open.push(OpenJob { job, retry_at: now + retry_after })
  }

  requests
}

fn Job.request(self, chain: Chain, is_retry: Bool) -> Request? {
  match self {
    :upload(recording, _) => :upload((try chain.members.first()).node, recording)
    :read(wanted, some(node)) if not is_retry => :read(node, wanted)
    :read(wanted, _) => :read((try chain.members.last()).node, wanted)
  }
}

fn Job.is_answered_by(self, answer: Answer) -> Bool {
  match answer {
    :saved(id, _) => self is :upload(recording, _) and recording.id == id
    :found(wanted, _) | :no_such_take(wanted) => self is :read(asked, _) and asked == wanted
  }
}
