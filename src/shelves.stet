// The takes on one node's disk. Nothing is ever removed from a shelf, changed or moved.
import ./takes { Take, TakeId }

pub type Shelf {
  pub readonly ids: List<TakeId> = [],  // in the order that they arrived
  pub readonly audio: Map<TakeId, List<u8>> = Map(),
}
  // No take is here twice.
  claim every id in @ids { @ids.count(other => other == id) == 1 }
  claim every id: TakeId { @ids.has(id) == @audio.has(id) }

pub fn Shelf.new() -> Shelf { Shelf {} }

pub fn Shelf.has(self, id: TakeId) -> Bool { @audio.has(id) }

pub fn Shelf.get(self, id: TakeId) -> Take? { Take { id, audio: try @audio.get(id) } }

pub spec fn Shelf.holds(self, recording: Take) -> Bool {
  @audio.get(recording.id) == recording.audio
}

pub spec fn Shelf.lists(self, from: Size, ids: [TakeId]) -> Bool {
  from + ids.size <= @ids.size and every at in 0..ids.size { @ids[from + at] == ids[at] }
}

// Every take of the earlier shelf is here, in the same place and with the same audio.
pub spec fn Shelf.follows(self, earlier: Shelf) -> Bool {
  earlier.ids.is_prefix_of(@ids) and every id, audio in earlier.audio { @audio.get(id) == audio }
}

// Stores a take, unless there's already one with its id.
pub fn Shelf.store(edit self, recording: Take) {
  claim if (old self).has(recording.id) {
    identical(self, old self)
  } else {
    @ids == old @ids + [recording.id] and @audio.get(recording.id) == recording.audio
  }

  claim @follows(old self)
  claim every id: TakeId { id == recording.id or @audio.get(id) == (old @audio).get(id) }

  if @has(recording.id) { return }
  @ids.push(recording.id)
  @audio[recording.id] = recording.audio
}
