// A take is one recorded reading of a chapter.

pub type NarratorId = Size

// The narrator chooses this before the first attempt to upload, and every retry repeats it.
pub data TakeId { narrator: NarratorId, chapter: Size, number: Size }

pub data Take { id: TakeId, audio: List<u8> }
