import random
import ./jobs { max_open_jobs, retry_after }
import ./samples { chain_of, read_of, sample }

test "an upload is retried unchanged, at the newest head, until it's acknowledged" {
  var narrators = Narrators(chain_of(1, [0, 1, 2]))
  narrators.upload(sample(1), 0s)
  expect narrators.requests(0s) == [:upload(0, sample(1))]
  expect narrators.requests(499ms) == []

  narrators.hear_order(chain_of(3, [2]))
  narrators.hear_order(chain_of(2, [1, 2]))
  expect not narrators.hear_answer(:saved(sample(2).id, 1), 500ms)
  expect narrators.requests(500ms) == [:upload(2, sample(1)), :which_chain]

  expect narrators.hear_answer(:saved(sample(1).id, 3), 1s)
  expect not narrators.hear_answer(:saved(sample(1).id, 3), 1s)
  expect narrators.requests(1h) == [] and narrators.unanswered() == 0
}

test "a late answer to an earlier read doesn't answer a later one" {
  var narrators = Narrators(chain_of(1, [0, 1, 2]))
  narrators.read(1, sample(1).id)
  expect narrators.requests(0s) == [:read(2, read_of(1))]
  expect narrators.hear_answer(:no_such_take(read_of(1)), 0s)

  narrators.read(1, sample(1).id)
  _ = narrators.requests(1s)
  expect not narrators.hear_answer(:no_such_take(read_of(1)), 1s)
}

test "a read that first goes to the wrong node is retried at the tail" {
  var narrators = Narrators(chain_of(2, [0, 1]))
  narrators.read(1, sample(1).id, first_asked: 2)
  expect narrators.requests(0s) == [:read(2, read_of(1))]
  expect narrators.requests(500ms) == [:read(1, read_of(1)), :which_chain]
  expect narrators.hear_answer(:found(read_of(1), sample(1).audio), 1s)
}

test "with an empty chain, narrators keep asking for the order" {
  var narrators = Narrators(chain_of(2, []))
  narrators.upload(sample(1), 0s)
  expect narrators.requests(0s) == []
  expect narrators.requests(1s) == [:which_chain]
}

test "a job waits until there's room for it" {
  var narrators = Narrators(chain_of(1, [0]))
  for number in 0..=max_open_jobs { narrators.upload(sample(number), 0s) }
  expect narrators.requests(0s).size == max_open_jobs
  expect narrators.hear_answer(:saved(sample(0).id, 1), 0s)
  expect narrators.requests(0s) == [:upload(0, sample(max_open_jobs))]
}

test "reads and repeats don't wait behind new takes, nor reads behind repeats" {
  var narrators = Narrators(chain_of(1, [0]))
  narrators.upload(sample(1), 0s)
  _ = narrators.requests(0s)
  expect narrators.hear_answer(:saved(sample(1).id, 1), 0s)

  for number in 2..200 { narrators.upload(sample(number), 0s) }
  expect narrators.requests(0s).size == max_open_jobs
  for _ in 0..200 { narrators.upload(sample(1), 0s) }
  expect narrators.requests(0s) == List.filled(max_open_jobs, Request.upload(0, sample(1)))
  narrators.read(1, sample(1).id)
  expect narrators.requests(0s) == [:read(0, read_of(1))]
}

test "an upload's time runs from when it was made, and the longest is kept" {
  var narrators = Narrators(chain_of(1, [0]))
  for number in 0..=max_open_jobs { narrators.upload(sample(number), 1s) }
  _ = narrators.requests(1s)
  expect narrators.longest_upload is none
  expect narrators.hear_answer(:saved(sample(0).id, 1), 3s) and narrators.longest_upload == 2s

  // The last one has been in the queue until now.
  _ = narrators.requests(3s)
  expect narrators.hear_answer(:saved(sample(max_open_jobs).id, 1), 4s)
  narrators.upload(sample(0), 5s)
  _ = narrators.requests(5s)
  expect narrators.hear_answer(:saved(sample(0).id, 1), 6s) and narrators.longest_upload == 3s
}

test "each request is retried half a second after its own last attempt" {
  var narrators = Narrators(chain_of(1, [0])), sent = List<(Int, Size)>()
  for tenth in 0..14 {
    if tenth is 0 | 3 { narrators.upload(sample(tenth), tenth * 100ms) }
    for request in narrators.requests(tenth * 100ms) {
      if request is :upload(_, recording) { sent.push((tenth, recording.id.number)) }
    }
  }

  expect sent == [(0, 0), (3, 3), (5, 0), (8, 3), (10, 0), (13, 3)]
}

// Takes 0 to 3 can be saved, and the others wait for copies without end. Uploads come in bursts,
// before and after the acknowledgments, and some requests are lost.
test "each upload of an acknowledged take is acknowledged once, whatever else is waiting" (
  seed: Int,
) {
  var narrators = Narrators(chain_of(1, [0])), rng = random.new(seed)
  var made = List.filled(4, 0), heard = List.filled(4, 0)
  for round in 0..30 {
    now = round * retry_after
    is_busy = round < 8
    for _ in 0..(if is_busy { rng.below(100) } else { 0 }) {
      number = rng.below(if rng.chance(0.5) { 6 } else { 200 })
      narrators.upload(sample(number), now)
      if number < 4 { made[number] += 1 }
    }

    for request in narrators.requests(now) {
      :upload(_, recording) = request else continue
      number = recording.id.number
      if number >= 4 or (is_busy and rng.chance(0.8)) { continue }
      if narrators.hear_answer(:saved(recording.id, 1), now) { heard[number] += 1 }
    }
  }

  for number in 0..4 { expect heard[number] == 0 or heard[number] == made[number] }
  expect narrators.unanswered() == narrators.uploads_made - heard.sum()
}
