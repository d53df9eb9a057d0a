// Values that the tests of several modules share.
import ./takes { Take, TakeId }

pub fn sample(number: Size) -> Take {
  Take { id: TakeId { narrator: 0, chapter: 1, number }, audio: concat(["reading {number}"]) }
}
