import ./samples { attempt, receipt_for, report_of }

pub fn checkpoint_of(saved: [Entry]) -> Frozen<Checkpoint> {
  var checkpoint = Checkpoint.new()
  checkpoint.catch_up(saved)
  Frozen.of(checkpoint)
}

test "a checkpoint comes out the same, wherever it stopped on the way" {
  saved: List<Entry> = [
    :assigned(attempt(job: 1, number: 1, worker: 1)),
    :assigned(attempt(2, 1, 2)),
    :assigned(attempt(3, 1, 3)),
    :published(receipt_for(report_of(attempt(2, 1, 2), 7), 1)),
    :assigned(attempt(4, 1, 2)),
    :assigned(attempt(1, 2, 3)),
    :given_up(attempt(4, 1, 2)),
    :assigned(attempt(5, 1, 1)),
    :cancelled(attempt(5, 1, 1)),
  ]
  first = each(0..=saved.size)
  second = each(first..=saved.size)
  var checkpoint = Checkpoint.new()
  for size in [first, second, saved.size] { checkpoint.catch_up(saved[..size]) }
  expect checkpoint.latest.values() == [saved[5], saved[3], saved[2], saved[6], saved[8]]
  expect checkpoint.current == [attempt(3, 1, 3), attempt(1, 2, 3)]
  expect checkpoint.last_receipt == 1 and checkpoint.started_jobs == 5
}
