// What's true of a letter or a node in one world is true in every later one.
part of worlds

proof fn members_last(earlier: World, later: World, epoch: Epoch) {
  require later.follows(earlier), epoch <= earlier.epoch()
  claim later.members(epoch) == earlier.members(epoch)
}

proof fn progress_lasts(earlier: World, later: World, id: TakeId, epoch: Epoch, position: Int) {
  require later.follows(earlier), earlier.has_reached(id, epoch, position)
  claim later.has_reached(id, epoch, position), later.members(epoch) == earlier.members(epoch)

  members_last(earlier, later, epoch)
}

proof fn no_chance_returns(earlier: World, later: World) {
  require later.follows(earlier)
  claim every id: TakeId, epoch: Epoch {
    if epoch < earlier.epoch() and later.may_be_saved(id, epoch) { earlier.may_be_saved(id, epoch) }
  } by {
    members_last(earlier, later, epoch)
    unfold later.may_be_saved(id, epoch)
    unfold earlier.may_be_saved(id, epoch)
  }
}

proof fn listing_stays_true(earlier: World, later: World, page: Listing) {
  require later.follows(earlier), earlier.is_true_listing(page)
  claim later.is_true_listing(page)

  unfold earlier.is_true_listing(page)
  no_chance_returns(earlier, later)
  end = page.from + page.ids.size
  prove later.nodes[page.source].shelf.ids[..end] == earlier.nodes[page.source].shelf.ids[..end]
}

proof fn message_stays_true(earlier: World, later: World, message: ForNode) {
  require later.follows(earlier), earlier.is_true_for_node(message)
  claim later.is_true_for_node(message)

  unfold earlier.is_true_for_node(message)
  if message is :store(hop) {
    progress_lasts(earlier, later, hop.recording.id, hop.epoch, hop.position)
  }

  if message is :listing(page) { listing_stays_true(earlier, later, page) }
}

proof fn letter_stays_true(earlier: World, later: World, letter: Letter) {
  require later.follows(earlier), earlier.is_true(letter)
  claim later.is_true(letter)

  unfold earlier.is_true(letter)
  if letter is :to_node(_, message) { message_stays_true(earlier, later, message) }
  if letter is :to_coordinator(:first_save(id, epoch)) | :answer(:saved(id, epoch)) {
    progress_lasts(earlier, later, id, epoch, earlier.members(epoch).size)
  }
}

proof fn comparison_lasts(earlier: World, later: World, node: Node, source: NodeId) {
  require later.follows(earlier), earlier.has_compared(node, source)
  claim later.has_compared(node, source)
}

proof fn node_stays_right(earlier: World, later: World, node: Node) {
  require later.follows(earlier), earlier.is_right(node)
  claim later.is_right(node)

  unfold earlier.is_right(node)
  no_chance_returns(earlier, later)
  prove every source: NodeId { later.has_compared(node, source) } by {
    comparison_lasts(earlier, later, node, source)
  }

  prove every letter in node.awaiting_receipt { later.is_true(letter) } by {
    letter_stays_true(earlier, later, letter)
  }
}
