// What the parties say to each other. Any message may be lost, delayed or repeated.
import ./chains { Chain, Epoch, NodeId }
import ./takes { Take, TakeId }

pub type Letter = to_node(NodeId, ForNode) | answer(Answer)

// A take on its way down the chain of one epoch, to the node at `position`.
pub data Hop { recording: Take, epoch: Epoch, position: Size }

pub data Announcement { chain: Chain }

pub type ForNode =
  | announcement(Announcement)
  | upload(Take)
  | store(Hop)
  | stored(TakeId, Epoch)  // the next node's receipt for a Hop

// What a narrator is told about a take.
pub type Answer = saved(TakeId, Epoch)

// True if this letter asks a node to store that take in that epoch.
pub fn Letter.carries(self, id: TakeId, epoch: Epoch) -> Bool {
  self is :to_node(_, :store(hop)) and hop.recording.id == id and hop.epoch == epoch
}
