// What the parties say to each other. Any message may be lost, delayed or repeated.
import ./chains { Chain, DiskId, Epoch }
import ./takes { NarratorId, Take, TakeId }

pub type Letter =
  | to_node(DiskId, ForNode)
  | to_coordinator(ForCoordinator)
  | order_for_narrators(Chain)  // They share one notice board.
  | answer(Answer)

// A take on its way down the chain of one epoch, to the node at `position`.
pub data Hop {
  recording: Take,
  epoch: Epoch,
  position: Size,
  attempt: Size,  // The head numbers the uploads that it gets, to tell a retry from a repeated Hop.
}

// Each request to retire a node starts the next roll call. A node can only know its number if it
// has run since, so no heartbeat from before the request can pass for an answer, however late it
// is.
pub type RollCall = Size

pub data Heartbeat {
  node: DiskId,
  boot: Size,  // counts the node's restarts
  complete_before: Epoch,
  roll_call: RollCall = 0,  // the latest that the node has heard
}

pub data Announcement {
  chain: Chain,
  boot: Size?,  // from the last heartbeat of the node that this is sent to
  roll_call: RollCall = 0,
}

// One page of the ids on an up-to-date node's shelf, starting at the position `from`.
pub data Listing { source: DiskId, epoch: Epoch, from: Size, ids: List<TakeId>, is_last: Bool }

// One request for a take. A retry has the same number, and a later request has another.
pub data Read { reader: NarratorId, number: Size, id: TakeId }

pub type ForNode =
  | announcement(Announcement)
  | upload(Take)
  | read(Read)
  | store(Hop)
  | stored(TakeId, Epoch)  // the next node's receipt for a Hop
  | list(asker: DiskId, from: Size)
  | listing(Listing)
  | fetch(asker: DiskId, ids: List<TakeId>)
  | fetched(List<Take>)

pub type ForCoordinator =
  | heartbeat(Heartbeat)
  | which_chain
  | reached_tail(TakeId, Epoch)  // an acknowledgment, to pass on if that epoch is still current
  | not_here(Read, Epoch)        // the same, for the answer that there's no such take

// What a narrator is told about a take.
pub type Answer = saved(TakeId, Epoch) | found(Read, List<u8>) | no_such_take(Read)

// True if this letter asks a node to store that take in that epoch.
pub fn Letter.carries(self, id: TakeId, epoch: Epoch) -> Bool {
  self is :to_node(_, :store(hop)) and hop.recording.id == id and hop.epoch == epoch
}

// True if this letter tells the node of that chain, in answer to a heartbeat of that boot.
pub fn Letter.announces(self, chain: Chain, node: DiskId, boot: Size) -> Bool {
  self is :to_node(to, :announcement(news))
    and to == node
    and news.chain == chain
    and news.boot == boot
}
