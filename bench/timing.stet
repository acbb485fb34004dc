// Timing for the benchmarks and the large checks.

// Does the work several times for each choice, and returns each one's best time. The choices take
// turns, so that a busy spell doesn't fall on just one of them.
pub fn best_times<T, E>(choices: [T], runs: Int, work: fn(T) fails E) -> List<Duration> fails E {
  var best = List.filled(choices.size, 24h)
  for _ in 0..runs {
    for i, choice in choices {
      start = Clock.monotonic()
      work(choice)
      best[i] = min(best[i], Clock.monotonic() - start)
    }
  }

  best
}
