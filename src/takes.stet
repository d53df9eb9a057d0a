// A take is one recorded reading of a chapter.
import random

pub type NarratorId = Size

// The narrator chooses this before the first attempt to upload, and every retry repeats it.
pub data TakeId { narrator: NarratorId, chapter: Size, number: Size }

pub data Take { id: TakeId, audio: List<u8> }

// The same id always gets the same bytes.
pub fn Take.made_up(id: TakeId) -> Take {
  var rng = random.stream((i128(id.narrator) << 64) + id.chapter, id.number)
  size = rng.between(32, 256)
  Take { id, audio: rng.bytes(size) }
}
