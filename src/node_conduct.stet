// What one step of a node may change and send. Each of a node's methods is proved to keep to this,
// and it's all that the proof about the whole cluster knows of them.
part of nodes

// A node forgets nothing.
pub spec fn Node.follows(self, earlier: Node) -> Bool {
  @id == earlier.id
    and @boot >= earlier.boot
    and @chain.epoch >= earlier.chain.epoch
    and @complete_before >= earlier.complete_before
    and @roll_call >= earlier.roll_call
    and @shelf.follows(earlier.shelf)
}

// It's as a node is when it's added or wiped: it holds nothing, and has heard from nobody.
pub spec fn Node.is_blank(self) -> Bool {
  @holds_at_most_an_order() and @chain == Chain {} and not @has_checked_in
}

// That goes for a blank node, and for one of the first chain, which starts with its order.
pub spec fn Node.holds_at_most_an_order(self) -> Bool {
  @complete_before == 0
    and @roll_call == 0
    and @shelf.audio.is_empty()
    and @compared.is_empty()
    and @awaiting_receipt.is_empty()
}

// Whatever is new in this node has its grounds in the message.
pub spec fn Node.has_learned(self, earlier: Node, message: ForNode?) -> Bool {
  (@chain == earlier.chain or (message is some(:announcement(news)) and @chain == news.chain))
    and (if @has_checked_in { @knows_it_has_checked_in(earlier, message) })
    and (@roll_call == earlier.roll_call
      or (message is some(:announcement(news)) and @roll_call == news.roll_call))
    and @knows_complete_before(earlier, message)
    and (every source: DiskId { @knows_compared(earlier, message, source) })
    and (every id, audio in @shelf.audio {
      earlier.shelf.audio.get(id) == audio or brings(message, Take { id, audio })
    })
    and (every letter in @awaiting_receipt {
      earlier.awaiting_receipt.has(letter)
        or (letter is :to_node(_, :store(_)) and @may_send(message, letter))
    })
}

spec fn Node.knows_it_has_checked_in(self, earlier: Node, message: ForNode?) -> Bool {
  (earlier.has_checked_in and @boot == earlier.boot)
    or (message is some(:announcement(news))
      and news.boot == @boot
      and news.chain.epoch <= @chain.epoch)
}

spec fn Node.knows_complete_before(self, earlier: Node, message: ForNode?) -> Bool {
  @complete_before == earlier.complete_before
    or (earlier.is_caught_up()
      and @complete_before == earlier.chain.epoch + 1
      and @complete_before <= @chain.epoch)
    or (message is some(:listing(page))
      and page.is_last
      and @complete_before == page.epoch
      and @compared_with(page.source) == page.from + page.ids.size)
}

spec fn Node.knows_compared(self, earlier: Node, message: ForNode?, source: DiskId) -> Bool {
  @compared_with(source) == earlier.compared_with(source)
    or (message is some(:listing(page))
      and page.source == source
      and earlier.compared_with(source) == page.from
      and @compared_with(source) == page.from + page.ids.size
      and (every id in page.ids { @shelf.has(id) }))
}

spec fn brings(message: ForNode?, recording: Take) -> Bool {
  match message {
    some(:upload(uploaded)) => uploaded == recording
    some(:store(hop)) => hop.recording == recording
    some(:fetched(recordings)) => recordings.has(recording)
    else => false
  }
}

// `message` is the one that the node has just handled, if any.
pub spec fn Node.may_send(self, message: ForNode?, letter: Letter) -> Bool {
  match letter {
    :to_node(_, :store(hop)) => brings(message, hop.recording)
      and @has_relayed(message, hop.recording.id, hop.epoch, hop.position - 1)
    :to_coordinator(:reached_tail(id, epoch)) =>
      @is_caught_up() and @has_relayed(message, id, epoch, @chain.members.size - 1)
    :answer(:found(request, audio)) =>
      message == some(:read(request)) and @serves_reads() and @shelf.audio.get(request.id) == audio
    :to_coordinator(:not_here(request, epoch)) => message == some(:read(request))
      and @serves_reads()
      and epoch == @chain.epoch
      and not @shelf.has(request.id)
    :to_coordinator(:heartbeat(beat)) => beat.node == @id
      and beat.boot == @boot
      and beat.complete_before == @complete_before
      and beat.roll_call == @roll_call
    :to_node(_, :listing(page)) => @is_caught_up()
      and page.source == @id
      and page.epoch == @chain.epoch
      and @shelf.lists(page.from, page.ids)
      and page.is_last == (page.from + page.ids.size == @shelf.ids.size)
    :to_node(_, :fetched(recordings)) => every each in recordings {
      @shelf.audio.get(each.id) == each.audio
    }
    :to_node(_, :stored(_, _) | :list(_, _) | :fetch(_, _)) => true
    else => false
  }
}

// The message brought the take to this node's position in the chain, and the node has its bytes.
spec fn Node.has_relayed(self, message: ForNode?, id: TakeId, epoch: Epoch, position: Int) -> Bool {
  epoch == @chain.epoch and @chain.is_at(position, @id) and match message {
    some(:upload(recording)) => recording.id == id and @shelf.holds(recording) and position == 0
    some(:store(hop)) => hop.recording.id == id
      and @shelf.holds(hop.recording)
      and hop.epoch == epoch
      and hop.position == position
    else => false
  }
}

pub spec fn Node.has_handled(self, earlier: Node, message: ForNode?, letters: [Letter]) -> Bool {
  @follows(earlier)
    and @has_learned(earlier, message)
    and (if earlier.is_caught_up() and @chain.epoch > earlier.chain.epoch {
      @complete_before > earlier.chain.epoch
    })
    and (every letter in letters { @may_send(message, letter) })
}

// A node adopts any newer order, and an answer to its heartbeat checks it in.
pub spec fn Node.has_heard(self, earlier: Node, news: Announcement) -> Bool {
  @chain.epoch >= news.chain.epoch
    and @boot == earlier.boot
    and @has_checked_in == (earlier.has_checked_in or news.boot == @boot)
}
