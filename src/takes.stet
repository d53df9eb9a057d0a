// A take is one recorded reading of a chapter.
import random

pub type NarratorId = Size

// The narrator chooses this before the first attempt to upload, and every retry repeats it.
pub data TakeId { narrator: NarratorId, chapter: Size, number: Size }

pub data Take { id: TakeId, audio: List<u8> }

// The audio is a slate and then noise. The same id always gets the same bytes, and no other does.
pub fn Take.made_up(id: TakeId) -> Take {
  var rng = random.stream(id.narrator + id.chapter, id.number)
  size = rng.between(32, 256)
  Take { id, audio: concat(["{id.narrator} {id.chapter} {id.number} ", rng.bytes(size)]) }
}

pub spec fn Take.is_made_up(self) -> Bool {
  opaque
  self == Take.made_up(@id)
}

test "different takes have different audio" (a: TakeId, b: TakeId) {
  other = each(b, TakeId { ..a, narrator: b.narrator })
  expect (Take.made_up(a).audio == Take.made_up(other).audio) == (a == other)
}
