test "a message stops counting at ten seconds exactly" {
  began = Clock.monotonic()
  var pace = Pace.new()
  for second in [0, 1, 1, 1, 9] {
    expect pace.allows(began + 1s * second)
    pace.record(began + 1s * second)
  }

  expect not pace.allows(began + 10s - 1ms) and pace.allows(began + 10s)
  pace.record(began + 10s)
  expect not pace.allows(began + 11s - 1ms) and pace.allows(began + 11s)
}

type Pause = Int where 0 <= it <= 6  // in half seconds

test "the pace matches a model that remembers every message" (pauses: List<Pause>) {
  began = Clock.monotonic()
  var pace = Pace.new(), heard_ms = List<Int>(), now_ms = 0
  for pause in pauses {
    now_ms += 500 * pause
    now = began + Duration.from_ms(now_ms)
    is_heard = heard_ms.size < 5 or heard_ms[heard_ms.size - 5] <= now_ms - 10_000
    expect pace.allows(now) == is_heard
    if is_heard {
      pace.record(now)
      heard_ms.push(now_ms)
    }

    expect pace.heard_at.size <= 5
  }
}
