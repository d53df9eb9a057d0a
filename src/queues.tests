import ./jobs { max_open_jobs }
import ./samples { chain_of, sample }

test "withdrawn uploads keep their order, and the others are opened past the gaps" {
  chain = chain_of(1, [0])
  var new_takes = NewTakeQueue(), repeats = Queue()
  for number in 0..max_open_jobs { new_takes.add(sample(number), 0s) }
  expect new_takes.requests(chain, 0s).size == max_open_jobs
  for at, number in [0, 100, 0, 101] { new_takes.add(sample(number), at * 1ms) }

  new_takes.withdraw(sample(0).id, edit repeats)
  expect repeats.waiting.map(job => job) == [:upload(sample(0), 0ms), :upload(sample(0), 2ms)]
  expect new_takes.size() == max_open_jobs + 2

  for number in 0..2 { _ = new_takes.open.close(:saved(sample(number).id, 1)) }
  expect new_takes.requests(chain, 5ms) == [:upload(0, sample(100)), :upload(0, sample(101))]
  expect new_takes.size() == max_open_jobs
}
