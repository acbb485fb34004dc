import tasks

test "the choices take turns, and each is given its own best time" {
  var calls = 0
  delays = [5s, 2s, 1s, 6s, 3s, 4s]
  best = best_times([0, 1], runs: 3, choice => {
    expect choice == calls % 2
    _ = tasks.sleep(delays[calls])
    calls += 1
  })

  expect best.map(time => time.seconds()) == [1, 2]
}
