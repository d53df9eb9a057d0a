// Rule 7 of NOTES.md: only a take's first acknowledgment puts a node out of date.
import random
import ../chains { DiskId }
import ../plays { answers_to, can_read, first, second, unhurried, with_one_take }
import ../rosters { NodeNumber }
import ../statuses { Event, status_after }
import ../studios { Studio }
import ../takes { TakeId }

test "a node that was away only for a retry gives out the take" (seed: Int) {
  story = unhurried([
    "upload ann/ch1/take1",
    "crash n1",
    "upload ann/ch1/take1",
    "destroy n2, destroy n3, restart n1, read ann/ch1/take1 by bo",
  ])

  expect answers_to(story, seed) == [
    "ann/ch1/take1 is acknowledged",
    "ann/ch1/take1 is acknowledged",
    "bo gets ann/ch1/take1, 99 bytes",
    "audit     no rule was broken",
  ]
}

test "a node that was away only for a retry takes uploads, and brings another up to date" (
  seed: Int,
) {
  story = unhurried([
    "upload ann/ch1/take1",
    "crash n3",
    "upload ann/ch1/take1",
    "destroy n1, destroy n2, restart n3",
    "upload ann/ch1/take2",
    "add",
    "destroy n3",
    "read ann/ch1/take1 by bo",
    "read ann/ch1/take2 by bo",
  ])

  expect answers_to(story, seed) == [
    "ann/ch1/take1 is acknowledged",
    "ann/ch1/take1 is acknowledged",
    "ann/ch1/take2 is acknowledged",
    "bo gets ann/ch1/take1, 99 bytes",
    "bo gets ann/ch1/take2, 132 bytes",
    "audit     no rule was broken",
  ]
}

test "a node that was cut off only for a retry answers reads" (seed: Int) {
  story = unhurried([
    "upload ann/ch1/take1",
    "upload ann/ch1/take2",
    "cut n1",
    "upload ann/ch1/take2",
    "destroy n2, destroy n3, reconnect n1",
    "read ann/ch1/take2 by bo",
    "read ann/ch1/take3 by bo",
  ])

  expect answers_to(story, seed) == [
    "ann/ch1/take1 is acknowledged",
    "ann/ch1/take2 is acknowledged",
    "ann/ch1/take2 is acknowledged",
    "bo gets ann/ch1/take2, 132 bytes",
    "bo is told that there's no ann/ch1/take3",
    "audit     no rule was broken",
  ]
}

test "a retry is a repeat even to a tail that didn't first acknowledge the take" (seed: Int) {
  story = unhurried([
    "upload ann/ch1/take1",
    "add",
    "crash n1, crash n2, crash n3",
    "upload ann/ch1/take1",
    "destroy n4, restart n2, read ann/ch1/take1 by bo",
  ])

  expect answers_to(story, seed) == [
    "ann/ch1/take1 is acknowledged",
    "ann/ch1/take1 is acknowledged",
    "bo gets ann/ch1/take1, 99 bytes",
    "audit     no rule was broken",
  ]
}

test "a node that missed a new take after a retry answers no read" (seed: Int) {
  story = unhurried([
    "upload ann/ch1/take1",
    "crash n1",
    "upload ann/ch1/take1",
    "upload ann/ch1/take2",
    "destroy n2, destroy n3, restart n1, read ann/ch1/take2 by bo",
  ])

  expect answers_to(story, seed) == [
    "ann/ch1/take1 is acknowledged",
    "ann/ch1/take1 is acknowledged",
    "ann/ch1/take2 is acknowledged",
    "audit     no rule was broken",
    "stranded  ann/ch1/take1",
    "lost      ann/ch1/take2",
    "waiting   1 request had no answer",
  ]
}

test "a node that missed a new take before its retry answers no read" (seed: Int) {
  story = unhurried([
    "upload ann/ch1/take1",
    "crash n1",
    "upload ann/ch1/take2",
    "crash n2",
    "upload ann/ch1/take2",
    "destroy n3, restart n1, read ann/ch1/take2 by bo",
    "read ann/ch1/take1 by bo",
  ])

  expect answers_to(story, seed) == [
    "ann/ch1/take1 is acknowledged",
    "ann/ch1/take2 is acknowledged",
    "ann/ch1/take2 is acknowledged",
    "audit     no rule was broken",
    "waiting   2 requests had no answer",
  ]
}

test "a node that missed a new take catches up from one that missed only its retry" (seed: Int) {
  story = unhurried([
    "upload ann/ch1/take1",
    "crash n1",
    "upload ann/ch1/take2",
    "crash n2",
    "upload ann/ch1/take2",
    "destroy n3, restart n1, read ann/ch1/take2 by bo",
    "restart n2",
    "destroy n2",
    "read ann/ch1/take1 by bo",
  ])

  expect answers_to(story, seed) == [
    "ann/ch1/take1 is acknowledged",
    "ann/ch1/take2 is acknowledged",
    "ann/ch1/take2 is acknowledged",
    "bo gets ann/ch1/take2, 132 bytes",
    "bo gets ann/ch1/take1, 99 bytes",
    "audit     no rule was broken",
  ]
}

test "a node that holds a take, but was away for its first acknowledgment, is behind" (seed: Int) {
  var studio = with_one_take(seed)
  studio.inflict(:crash, 1)
  studio.upload(second)
  studio.wait(20ms)
  studio.inflict(:crash, 0)
  expect studio.cluster.nodes[0].shelf.has(second) and studio.tally.saved == 1

  studio.wait(3s)
  expect studio.tally.saved == 2
  studio.inflict(:crash, 2)
  studio.inflict(:restart, 0)
  expect not can_read(edit studio, second) and studio.tally.not_found == 0

  studio.inflict(:restart, 2)
  studio.wait(3s)
  expect studio.tally.found == 1
}

// Who is up to date, in NOTES.md's words, if all is quiet between one step and the next.
data Model {
  up_to_date: Set<NodeNumber>,
  acknowledged: Set<TakeId>,
  waiting_uploads: List<TakeId> = [],
  waiting_reads: Size = 0,
}

// Returns the nodes that count as copies.
fn Model.settle(edit self, running: Set<NodeNumber>) -> Set<NodeNumber> {
  if not @up_to_date.has_any(running) { return Set() }
  @up_to_date.add_all(running)
  for id in @waiting_uploads {
    if not @acknowledged.has(id) { @up_to_date = running }
    @acknowledged.add(id)
  }

  @waiting_uploads.clear()
  @waiting_reads = 0
  running
}

fn Studio.owners_of(self, nodes: [DiskId]) -> Set<NodeNumber> {
  Set.of(nodes.map(node => @roster.owners[node]))
}

test "a node has to catch up just if it was wiped or missed a first acknowledgment" (seed: Int) {
  var studio = with_one_take(seed), rng = random.stream(seed, 1)
  var model = Model { up_to_date: Set.of([0, 1, 2]), acknowledged: Set.of([first]) }
  for _ in 0..40 {
    id = TakeId { ..first, number: rng.between(1, 4) }
    owner = rng.below(studio.roster.current_disks.size)
    node = studio.roster.current_disks[owner]
    events = Event.all.filter(event => status_after(event, studio.statuses[node]) is not none)
    match rng.below(20) {
      0 => studio.add_node()
      1..=5 => {
        studio.upload(id)
        model.waiting_uploads.push(id)
      }
      6..=7 => {
        studio.read(1, id)
        model.waiting_reads += 1
      }
      else => if rng.choice(events) is some(event)
          and (event is not :destroy | :wipe or rng.chance(0.1)) {
        studio.inflict(event, node)
        if event is :wipe { model.up_to_date.retain(other => other != owner) }
      }
    }

    studio.wait(2s)
    running = studio.cluster.nodes.map(each => each.id).filter(n => studio.statuses[n] is :running)
    copies = studio.cluster.coordinator.chain.members.filter(member => member.is_copy)
    expect studio.owners_of(copies.map(member => member.node))
      == model.settle(studio.owners_of(running))
    expect studio.narrators.unanswered() == model.waiting_uploads.size + model.waiting_reads
    expect studio.owners_of(studio.survivors())
      == model.up_to_date.intersection(studio.owners_of(studio.remaining()))
  }

  expect studio.audit.violations.is_empty()
}
