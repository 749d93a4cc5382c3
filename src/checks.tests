import random
import tasks

test "a slow page ends early, and goes on from where it stopped" {
  page = try_candidates([3, 5, 8, 9], candidate => {
    _ = tasks.sleep(1.5s)
    Findings { items: [candidate], is_undecided: candidate == 5 }
  })

  expect page.items == [3, 5] and page.undecided == [5] and page.next == 5
}

test "the time spent reading the stock shortens a page, but not to nothing" {
  (spent, size) = each((1s, 11), (1h, 3))
  page = try_candidates(List.filled_by(50, id => id), spent, id => compute_for(95ms, id))
  expect page.items.size == size and page.next == size - 1
}

// Like `request.compute`, it fails if it's stopped.
fn compute_for(time: Duration, candidate: Int) -> Findings<Int> {
  if tasks.sleep(time) is not :woke { fail error.unavailable() }
  Findings { items: [candidate] }
}

test "however long each part takes, every page comes in time and every part is accounted for" {
  var rng = random.new(12)
  for _ in 0..100 {
    times = List.filled_by(8, _ => [1ms, 1.9s, 15s, 29s, 1h][rng.below(5)])
    ids = List.filled_by(times.size, id => id)
    var listed = List<Int>(), undecided = List<Int>(), after = -1
    loop {
      :whole(page) = tasks.within(30s, () => {
        try_candidates(ids[after + 1..], id => compute_for(times[id], id))
      }) else panic("the request ran out of time")

      listed += page.items
      undecided += page.undecided
      after = page.next else break
    }

    expect listed == ids.filter(id => times[id] <= 15s)
    expect undecided == ids.filter(id => times[id] > 15s)
  }
}

test "a request that's stopped fails, and doesn't call its parts undecided" {
  expect tasks.limit_waits(
    1s,
    () => try_candidates([3, 5], id => compute_for(2s, id)),
  ) fails error.Error { status: 503, .. }
}
