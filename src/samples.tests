// Values that the tests of several modules share.
import ./chains { Chain, DiskId, Epoch, Member }
import ./mail { Read }
import ./takes { Take, TakeId }

pub fn sample(number: Size) -> Take {
  Take { id: TakeId { narrator: 0, chapter: 1, number }, audio: concat(["reading {number}"]) }
}

pub fn read_of(number: Size) -> Read { Read { reader: 1, number: 0, id: sample(number).id } }

pub fn chain_of(epoch: Epoch, order: [DiskId]) -> Chain {
  Chain { epoch, members: order.map(node => Member { node }) }
}
