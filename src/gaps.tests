import ./message { Batch, Instant }
import ./receiver { Status }
import ./samples { site_at }

fn outcome(time: Int, status: Status) -> Outcome {
  instant = Instant { base: site_at(1, 10).base(), time }
  Outcome {
    batch: Batch { instant, tag: 0, frame_count: 2 },
    frames_heard: if status is :incomplete { 1 } else { 2 },
    status,
  }
}

fn on_time(time: Int) -> Outcome { outcome(time, :released(time)) }

test "a set is stale once it reaches the maximum age" {
  period = Span { from: 0, to: 30 }
  expect find([on_time(0), on_time(20)], period, 20).is_empty()
  expect find([on_time(0), on_time(21)], period, 20) == [Span { from: 20, to: 21 }]
}

test "with nothing heard, the whole period is a gap" {
  period = Span { from: 5, to: 9 }
  expect find([], period, 20) == [period]
  expect causes([period], [], 20) == [Causes { incomplete: 0, no_position: 0, late: 0 }]
}

test "a late set only helps from its release, and ages from its measurement" {
  expect find([outcome(10, :released(25))], Span { from: 0, to: 50 }, 20)
    == [Span { from: 0, to: 25 }, Span { from: 30, to: 50 }]
}

test "withheld and stale instants don't break a gap, and are counted as its causes" {
  outcomes = [
    outcome(0, :incomplete),
    on_time(10),
    outcome(20, :incomplete),
    outcome(30, :incomplete),
    outcome(40, :released(60)),
    outcome(50, :no_position),
    on_time(70),
    outcome(80, :no_position),
  ]

  gap = Span { from: 30, to: 70 }
  expect find(outcomes, Span { from: 10, to: 90 }, 20) == [gap]
  expect causes([gap], outcomes, 20) == [Causes { incomplete: 2, no_position: 1, late: 1 }]
}
