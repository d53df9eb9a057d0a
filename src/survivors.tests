import ./clusters { drain }
import ./samples { read_of, sample }

// The proofs cover the calls that return, and these tests show that there are such calls.

fn with_one_take() -> Cluster {
  var cluster = Cluster(3, least_copies: 1)
  cluster.submit(:upload(0, sample(1)))
  expect drain(edit cluster, _ => true) == [:saved(sample(1).id, 1)]
  cluster
}

// All three nodes saved a take, and were then removed for their silence.
fn deserted() -> Cluster {
  var cluster = with_one_take()
  for _ in 0..11 { cluster.tick_coordinator() }
  expect cluster.coordinator.chain.members == []
  cluster
}

test "a removed node that missed nothing is let in by one heartbeat, and counted by the next" {
  var cluster = deserted()
  node = each(0..3)
  cluster.restart(node)
  exchange_heartbeat(edit cluster, node)
  expect cluster.coordinator.chain.member(node)?.is_copy == false
  exchange_heartbeat(edit cluster, node)
  expect cluster.coordinator.chain.member(node)?.is_copy == true
}

test "any one node counts as a copy after two heartbeats" {
  var cluster = if each(false, true) { deserted() } else { with_one_take() }
  node = each(0..3)
  count_as_copy(edit cluster, node)
  expect cluster.coordinator.chain.member(node)?.is_copy == true
}

test "any one node gives out the take, whether or not it crashed or was removed" {
  var cluster = if each(false, true) { deserted() } else { with_one_take() }
  node = each(0..3)
  if each(false, true) { cluster.restart(node) }
  read_from_survivor(edit cluster, node, read_of(1))
  expect cluster.in_flight.values().has(:answer(:found(read_of(1), sample(1).audio)))
}
