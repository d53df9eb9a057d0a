// The narrators' side: they send uploads to the head and reads to the tail, and retry each one
// until it's answered.
import ./chains { Chain, DiskId }
import ./clusters { Request }
import ./mail { Answer, Read }
import ./queues { NewTakeQueue, Queue }
import ./takes { NarratorId, Take, TakeId }

pub type Narrators {
  pub readonly uploads_made: Size = 0,
  pub readonly reads_made: Size = 0,
  // From an upload to its acknowledgment, with its time in the queue.
  pub readonly longest_upload: Duration? = none,
  chain: Chain,
  acknowledged: Set<TakeId> = Set(),

  // New takes may wait for copies without end, and mustn't hold up what needs only one.
  new_takes: NewTakeQueue = NewTakeQueue(),
  repeats: Queue = Queue(),
  reads: Queue = Queue(),
}
  // No upload of an acknowledged take waits behind new takes, whenever it was made.
  claim every id in @acknowledged { not @new_takes.has_waiting(id) }
  claim every method { @acknowledged.has_all(old @acknowledged) }

pub spec fn Narrators.is_uploading(self, recording: Take) -> Bool {
  @new_takes.is_uploading(recording)
    or @repeats.is_uploading(recording)
    or @reads.is_uploading(recording)
}

pub spec fn Narrators.uploads_only_made_up(self) -> Bool {
  every recording: Take {
    if @is_uploading(recording) { recording.is_made_up() }
  }
}

pub fn Narrators.new(chain: Chain) -> Narrators { Narrators { chain } }

pub fn Narrators.unanswered(self) -> Int { @new_takes.size() + @repeats.size() + @reads.size() }

pub fn Narrators.retries(self) -> Int {
  @new_takes.open.retries + @repeats.open.retries + @reads.open.retries
}

pub fn Narrators.upload(edit self, take recording: Take, now: Duration) {
  if @acknowledged.has(recording.id) {
    @repeats.add(:upload(recording, now))
  } else {
    @new_takes.add(recording, now)
  }

  @uploads_made += 1
}

// A reader who is mistaken about the tail sends the first attempt to `first_asked`.
pub fn Narrators.read(edit self, reader: NarratorId, id: TakeId, first_asked: DiskId? = none) {
  @reads.add(:read(Read { reader, number: @reads_made, id }, first_asked))
  @reads_made += 1
}

pub fn Narrators.hear_order(edit self, chain: Chain) {
  if chain.epoch > @chain.epoch { @chain = chain }
}

// Closes the job that this answers. Returns false if there's none, as when an answer is repeated.
pub fn Narrators.hear_answer(edit self, answer: Answer, now: Duration) -> Bool {
  claim @unanswered() == (old self).unanswered() - (if result { 1 } else { 0 })
  claim if answer is :saved(id, _) { @acknowledged.has(id) }

  :saved(id, _) = answer else return @reads.open.close(answer) is not none
  @note_acknowledged(id)
  job = @new_takes.open.close(answer) else @repeats.open.close(answer)
  some(:upload(_, made_at)) = job else return false
  @longest_upload = max(@longest_upload else 0s, now - made_at)
  true
}

// The take's other uploads are now repeats. Those that are open wait behind nothing, so they stay.
fn Narrators.note_acknowledged(edit self, id: TakeId) {
  claim @unanswered() == (old self).unanswered() and @acknowledged.has(id)
  claim every recording: Take {
    @is_uploading(recording) == (old self).is_uploading(recording)
  }

  @new_takes.withdraw(id, edit @repeats)
  @acknowledged.add(id)
}

// Returns the first attempts and the retries that are due.
pub fn Narrators.requests(edit self, now: Duration) -> List<Request> {
  // A retry has the same name and bytes, and no upload is dropped or invented.
  claim every recording: Take {
    @is_uploading(recording) == (old self).is_uploading(recording)
  }

  claim every request in result {
    if request is :upload(_, recording) { @is_uploading(recording) }
  }

  retries = @retries()
  var requests = @new_takes.requests(@chain, now)
  requests += @repeats.requests(@chain, now)
  requests += @reads.requests(@chain, now)
  if @retries() > retries { requests.push(:which_chain) }  // The order may have changed.
  requests
}
