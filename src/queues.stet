// The queues in which jobs wait until they can be opened.
import ./chains { Chain }
import ./clusters { Request }
import ./jobs { Job, OpenJobs }
import ./takes { Take, TakeId }

// Jobs are opened in the order that they came.
pub type Queue { pub open: OpenJobs = OpenJobs(), waiting: Deque<Job> = Deque() }

pub fn Queue.new() -> Queue { Queue {} }

pub spec fn Queue.is_uploading(self, recording: Take) -> Bool {
  (any job in @waiting { job.uploads(recording) }) or @open.is_uploading(recording)
}

pub fn Queue.size(self) -> Int { @waiting.size + @open.size() }

pub fn Queue.add(edit self, take job: Job) { @waiting.push_back(job) }

// Returns the retries that are due, and the first attempts that there's room for.
pub fn Queue.requests(edit self, chain: Chain, now: Duration) -> List<Request> {
  claim every recording: Take {
    @is_uploading(recording) == (old self).is_uploading(recording)
  }

  claim every request in result {
    if request is :upload(_, recording) { @is_uploading(recording) }
  }

  var requests = @open.retry(chain, now)
  while @open.has_room() and @waiting.pop_front() is some(job) {
    if @open.add(job, chain, now) is some(request) { requests.push(request) }
  }

  requests
}

// A NewTakeQueue numbers its uploads in the order that they join it.
type Turn = Size

// A queue of uploads, from which those of one take can be withdrawn while they wait.
//
// That's tried at every acknowledgment, when a million others may be waiting. Searching for a
// take's uploads, or closing up behind them, would each time cost as much as the queue is long. So
// a withdrawn upload leaves a gap. Then no other moves, and each can be found from its turn.
pub type NewTakeQueue {
  pub open: OpenJobs = OpenJobs(),
  waiting: Deque<Job?> = Deque(),  // none is a gap
  gaps: Size = 0,
  first_turn: Turn = 0,  // of the first place in `waiting`
  // Each take's turns, until it's withdrawn. Those before `first_turn` have been opened.
  turns: Map<TakeId, List<Turn>> = Map(),
}
  claim @gaps == @waiting.count(job => job is none)
  claim every at, job in @waiting {
    job is none
      or (job is some(:upload(recording, _))
        and @turns.get(recording.id) is some(turns)
        and any turn in turns { turn == @first_turn + at })
  }

pub fn NewTakeQueue.new() -> NewTakeQueue { NewTakeQueue {} }

pub spec fn NewTakeQueue.is_uploading(self, recording: Take) -> Bool {
  (any place in @waiting { place is some(job) and job.uploads(recording) })
    or @open.is_uploading(recording)
}

// An upload of that take is waiting its turn.
pub spec fn NewTakeQueue.has_waiting(self, id: TakeId) -> Bool {
  any place in @waiting { place is some(:upload(recording, _)) and recording.id == id }
}

pub fn NewTakeQueue.size(self) -> Int { @waiting.size - @gaps + @open.size() }

pub fn NewTakeQueue.add(edit self, take recording: Take, now: Duration) {
  @turns.get_or_insert(recording.id, []).push(@first_turn + @waiting.size)
  @waiting.push_back(:upload(recording, now))
}

// Moves the take's waiting uploads to the back of the other queue. Those that are open stay.
pub fn NewTakeQueue.withdraw(edit self, id: TakeId, edit other: Queue) {
  claim every each: TakeId {
    if @has_waiting(each) { each != id and (old self).has_waiting(each) }
  }

  claim @size() + other.size() == (old self).size() + (old other).size()
  claim every recording: Take {
    (@is_uploading(recording) or other.is_uploading(recording))
      == ((old self).is_uploading(recording) or (old other).is_uploading(recording))
  }

  turns = @turns.swap_remove(id) else return
  for done, turn in turns {
    invariant @size() + other.size() == (old self).size() + (old other).size()
    invariant @gaps == @waiting.count(job => job is none)
    invariant @waiting.size == old @waiting.size
    invariant every at, job in @waiting {
      job is none
        or (job == (old @waiting)[at] and every past in turns[..done] { past != @first_turn + at })
    }

    if turn >= @first_turn and @waiting[turn - @first_turn].take() is some(job) {
      @gaps += 1
      other.add(job)
    }
  }
}

// Returns the retries that are due, and the first attempts that there's room for.
pub fn NewTakeQueue.requests(edit self, chain: Chain, now: Duration) -> List<Request> {
  claim every recording: Take {
    @is_uploading(recording) == (old self).is_uploading(recording)
  }

  claim every request in result {
    if request is :upload(_, recording) { @is_uploading(recording) }
  }

  claim every id: TakeId {
    if @has_waiting(id) { (old self).has_waiting(id) }
  }

  var requests = @open.retry(chain, now)
  while @open.has_room() and @waiting.pop_front() is some(place) {
    @first_turn += 1
    job = place else {
      @gaps -= 1
      continue
    }

    if @open.add(job, chain, now) is some(request) { requests.push(request) }
  }

  requests
}
