// How a returning node catches up. It asks an up-to-date node to list its takes a page at a time,
// and fetches those that it lacks. Meanwhile it's in the chain, so it can't fall further behind.
part of nodes

const page_size = 64

pub fn Node.compared_with(self, source: DiskId) -> Size { @compared.get(source) else 0 }

// Goes up with each page that the node gets through, and when it has finished.
pub fn Node.catch_up_progress(self) -> Int { @compared.values().sum() + @complete_before }

fn Node.request_listing(self) -> List<Letter> {
  claim every letter in result { letter is :to_node(_, :list(_, _)) }

  if @is_caught_up() { return [] }
  source = @chain.members.first_where(member => member.is_copy) else return []
  [:to_node(source.node, :list(@id, @compared_with(source.node)))]
}

fn Node.list(self, asker: DiskId, from: Size) -> List<Letter> {
  claim every letter in result { @may_send(some(:list(asker, from)), letter) }

  if not @is_caught_up() or from > @shelf.ids.size { return [] }
  end = min(from + page_size, @shelf.ids.size)
  listing = Listing {
    source: @id,
    epoch: @chain.epoch,
    from,
    ids: copy @shelf.ids[from..end],
    is_last: end == @shelf.ids.size,
  }

  [:to_node(asker, :listing(listing))]
}

// Moves past a page only once all of its takes are here.
fn Node.compare(edit self, listing: Listing) -> List<Letter> {
  claim @has_handled(old self, some(:listing(listing)), result)

  if listing.from != @compared_with(listing.source) { return [] }
  missed = listing.ids.filter(id => not @shelf.has(id))
  if not missed.is_empty() { return [:to_node(listing.source, :fetch(@id, missed))] }

  @compared[listing.source] = listing.from + listing.ids.size
  if not listing.is_last { return @request_listing() }
  @complete_before = max(@complete_before, listing.epoch)
  [@heartbeat()]
}

fn Node.fetch(self, asker: DiskId, ids: List<TakeId>) -> List<Letter> {
  claim every letter in result { @may_send(some(:fetch(asker, ids)), letter) }

  [:to_node(asker, :fetched(ids.filter_map(id => @shelf.get(id))))]
}

fn Node.store_fetched(edit self, recordings: List<Take>) -> List<Letter> {
  claim @has_handled(old self, some(:fetched(recordings)), result)

  held = @shelf.ids.size
  for recording in recordings { @shelf.store(recording) }

  // A repeated reply mustn't start a second exchange beside the first.
  if @shelf.ids.size == held { [] } else { @request_listing() }
}
