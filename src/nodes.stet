// The rules that each storage node follows. A node has no clock and no network of its own: it's
// handed messages and ticks, and returns the letters to send.
import ./chains { Chain, DiskId, Epoch }
import ./mail { Announcement, ForNode, Heartbeat, Hop, Letter, Listing, Read, RollCall }
import ./shelves { Shelf }
import ./takes { Take, TakeId }

part catch_up, node_conduct

pub type Node {
  // These are on disk, and are written before the letters that depend on them are sent.
  pub readonly id: DiskId,
  pub readonly shelf: Shelf = Shelf(),
  pub readonly chain: Chain = Chain {},
  // The shelf has every take that was acknowledged in an epoch before this one.
  pub readonly complete_before: Epoch = 0,
  // How many takes from the start of each other node's shelf are known to be on this one.
  pub readonly compared: Map<DiskId, Size> = Map(),
  pub readonly boot: Size = 0,
  pub readonly roll_call: RollCall = 0,
  uploads_heard: Size = 0,

  // These are lost in a crash.
  pub readonly awaiting_receipt: List<Letter> = [],
  forwarded: Map<TakeId, Size> = Map(),  // each take's latest attempt in this epoch
  // The coordinator has answered a heartbeat that the node sent since it last started. A node of
  // the first chain counts as checked in until it first restarts.
  pub readonly has_checked_in: Bool = false,
}

pub fn Node.new(id: DiskId) -> Node {
  claim result.id == id and result.boot == 0 and result.is_blank()

  Node { id }
}

// A node of the first chain. It's set up together with the coordinator, so it knows the order and
// has no need to check in.
pub fn Node.founder(id: DiskId, take first: Chain) -> Node {
  Node { id, chain: first, has_checked_in: true }
}

// True if this node is in the last chain that it heard of, and has all that it missed.
pub fn Node.is_caught_up(self) -> Bool {
  @chain.members.any(member => member.node == @id and member.present_from <= @complete_before)
}

pub spec fn Node.serves_reads(self) -> Bool {
  @has_checked_in and @is_caught_up() and @chain.members.last()?.node == @id
}

// Starts the node again after a crash.
pub fn Node.restart(edit self) {
  claim @has_handled(old self, none, []) and not @serves_reads()
  claim @boot == old @boot + 1

  @boot += 1
  @forwarded.clear()
  @has_checked_in = false
  @awaiting_receipt.clear()
}

// Sends a heartbeat, and repeats whatever hasn't been answered.
pub fn Node.tick(self) -> List<Letter> {
  claim every letter in result { @awaiting_receipt.has(letter) or @may_send(none, letter) }
  claim result.has(@heartbeat())

  @awaiting_receipt + @request_listing() + [@heartbeat()]
}

// True if its next tick has anything to repeat.
pub fn Node.awaits_reply(self) -> Bool {
  not @awaiting_receipt.is_empty() or not @request_listing().is_empty()
}

pub fn Node.heartbeat(self) -> Letter {
  :to_coordinator(:heartbeat(Heartbeat {
    node: @id,
    boot: @boot,
    complete_before: @complete_before,
    roll_call: @roll_call,
  }))
}

pub fn Node.receive(edit self, message: ForNode) -> List<Letter> {
  claim @has_handled(old self, message, result) and @boot == old @boot
  claim if message is :announcement(news) { @has_heard(old self, news) }
  claim if message is :read(request) {
    if not @serves_reads() {
      result.is_empty()
    } else if @shelf.audio.get(request.id) is some(audio) {
      result == [:answer(:found(request, audio))]
    } else {
      result == [:to_coordinator(:not_here(request, @chain.epoch))]
    }
  }

  match message {
    :announcement(announcement) => {
      @hear(announcement)
      []
    }
    :upload(recording) => {
      @uploads_heard += 1
      @pass_on(Hop { recording, epoch: @chain.epoch, position: 0, attempt: @uploads_heard })
    }
    :read(request) => @answer(request)
    :store(hop) => @pass_on(hop)
    :stored(id, epoch) => {
      @awaiting_receipt.retain(letter => not letter.carries(id, epoch))
      []
    }
    :list(asker, from) => @list(asker, from)
    :listing(listing) => @compare(listing)
    :fetch(asker, ids) => @fetch(asker, ids)
    :fetched(recordings) => @store_fetched(recordings)
  }
}

fn Node.hear(edit self, announcement: Announcement) {
  claim @has_handled(old self, some(:announcement(announcement)), [])
  claim @has_heard(old self, announcement)

  if announcement.chain.epoch > @chain.epoch {
    // The old chain can acknowledge no more, and every take that it did has passed this node.
    if @is_caught_up() { @complete_before = max(@complete_before, @chain.epoch + 1) }
    @chain = announcement.chain
    @forwarded.clear()
    @awaiting_receipt.clear()  // The narrators' retries will take these down the new chain.
  }

  if announcement.boot == @boot { @has_checked_in = true }
  @roll_call = max(@roll_call, announcement.roll_call)
}

// Stores a take and copies it to the next node, or acknowledges it if this is the tail.
fn Node.pass_on(edit self, hop: Hop) -> List<Letter> {
  claim @has_handled(old self, some(:store(hop)), result)
  claim if hop.position == 0 { @has_handled(old self, some(:upload(hop.recording)), result) }

  // A take has to pass every member within one epoch. Otherwise a change of order could let it
  // skip one.
  if hop.epoch != @chain.epoch or not @chain.is_at(hop.position, @id) { return [] }
  id = hop.recording.id
  @shelf.store(hop.recording)
  if @shelf.audio.get(id) != hop.recording.audio { return [] }  // Another recording has this name.

  var letters = List<Letter>()
  if @chain.members.get(hop.position - 1) is some(previous) {
    letters.push(:to_node(previous.node, :stored(id, hop.epoch)))
  }

  if @chain.members.get(hop.position + 1) is some(next) {
    // If repeats were forwarded too, they would multiply at every node of a long chain.
    if @forwarded.get(id) is some(latest) and hop.attempt <= latest { return letters }
    @forwarded[id] = hop.attempt

    onward = Letter.to_node(next.node, :store(Hop { ..hop, position: hop.position + 1 }))
    @awaiting_receipt.retain(letter => not letter.carries(id, hop.epoch))
    @awaiting_receipt.push(onward)
    letters.push(onward)
  } else if @is_caught_up() {
    // Only the coordinator can tell a new take from a repeat, and so who has missed anything.
    letters.push(:to_coordinator(:reached_tail(id, hop.epoch)))
  }

  letters
}

fn Node.answer(self, request: Read) -> List<Letter> {
  claim every letter in result { @may_send(some(:read(request)), letter) }

  is_tail = @chain.is_at(@chain.members.size - 1, @id)
  if not (is_tail and @has_checked_in and @is_caught_up()) { return [] }
  if @shelf.audio.get(request.id) is some(audio) { return [:answer(:found(request, audio))] }

  // This node may have been removed without knowing it, and the take saved by a later chain.
  [:to_coordinator(:not_here(request, @chain.epoch))]
}
