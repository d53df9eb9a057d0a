// What's true of a letter or a node in one world is true in every later one.
part of worlds

proof fn save_stays_true(earlier: World, later: World, id: TakeId, epoch: Epoch) {
  require later.follows(earlier), earlier.is_saved(id, epoch)
  claim later.is_saved(id, epoch)
}

proof fn listing_stays_true(earlier: World, later: World, page: Listing) {
  require later.follows(earlier), earlier.is_true_listing(page)
  claim later.is_true_listing(page)
}

proof fn message_stays_true(earlier: World, later: World, message: ForNode) {
  require later.follows(earlier), earlier.is_true_for_node(message)
  claim later.is_true_for_node(message)

  if message is :listing(page) { listing_stays_true(earlier, later, page) }
}

proof fn letter_stays_true(earlier: World, later: World, letter: Letter) {
  require later.follows(earlier), earlier.is_true(letter)
  claim later.is_true(letter)

  if letter is :to_node(_, message) { message_stays_true(earlier, later, message) }
}

proof fn node_stays_right(earlier: World, later: World, node: Node) {
  require later.follows(earlier), earlier.is_right(node)
  claim later.is_right(node)

  prove every letter in node.awaiting_receipt { later.is_true(letter) } by {
    letter_stays_true(earlier, later, letter)
  }
}
