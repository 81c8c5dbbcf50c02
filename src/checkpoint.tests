import ./samples { attempt, receipt_for, report_of }

pub fn checkpoint_of(journal: [Entry]) -> Frozen<Checkpoint> {
  var checkpoint = Checkpoint.new()
  checkpoint.catch_up(journal)
  Frozen.of(checkpoint)
}

test "a checkpoint comes out the same, wherever it stopped on the way" {
  journal: List<Entry> = [
    :assigned(attempt(job: 1, number: 1, worker: 1)),
    :assigned(attempt(2, 1, 2)),
    :assigned(attempt(3, 1, 3)),
    :published(receipt_for(report_of(attempt(2, 1, 2), 7), 1)),
    :assigned(attempt(4, 1, 2)),
    :assigned(attempt(1, 2, 3)),
    :given_up(attempt(4, 1, 2)),
    :assigned(attempt(5, 1, 1)),
    :cancelled(attempt(5, 1, 1)),
  ]
  first = each(0..=journal.size)
  second = each(first..=journal.size)
  var checkpoint = Checkpoint.new()
  for size in [first, second, journal.size] { checkpoint.catch_up(journal[..size]) }
  expect checkpoint.latest.values() == [journal[5], journal[3], journal[2], journal[6], journal[8]]
  expect checkpoint.current == [attempt(3, 1, 3), attempt(1, 2, 3)]
  expect checkpoint.last_receipt == 1 and checkpoint.started_jobs == 5
}
