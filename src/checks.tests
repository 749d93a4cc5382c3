import tasks

test "a slow page ends early, and goes on from where it stopped" {
  page = try_candidates([3, 5, 8, 9], candidate => {
    _ = tasks.sleep(1.5s)
    Findings { items: [candidate], is_undecided: candidate == 5 }
  })

  expect page.items == [3, 5] and page.undecided == [5] and page.next == 5
}
