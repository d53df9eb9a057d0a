// The takes on one node's disk. Nothing is ever removed from a shelf, changed or moved.
import ./takes { Take, TakeId }

pub type Shelf {
  pub readonly ids: List<TakeId> = [],  // in the order that they arrived
  pub readonly audio: Map<TakeId, List<u8>> = Map(),
}
  // No take is here twice.
  claim every id in @ids { @ids.count(other => other == id) == 1 }
  claim every id: TakeId { @ids.has(id) == @audio.has(id) }

pub fn Shelf.new() -> Shelf { Shelf {} }

pub fn Shelf.has(self, id: TakeId) -> Bool { @audio.has(id) }

pub fn Shelf.get(self, id: TakeId) -> Take? { Take { id, audio: try @audio.get(id) } }

// Stores a take, unless there's already one with its id.
pub fn Shelf.store(edit self, recording: Take) {
  claim if (old self).has(recording.id) {
    identical(self, old self)
  } else {
    @ids == old @ids + [recording.id] and @audio.get(recording.id) == recording.audio
  }

  claim every id: TakeId { id == recording.id or @audio.get(id) == (old @audio).get(id) }

  if @has(recording.id) { return }
  @ids.push(recording.id)
  @audio[recording.id] = recording.audio
}
