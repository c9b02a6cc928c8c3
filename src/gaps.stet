// Finds the times at which the paver had no complete, fresh set of measurements.
import ./receiver { Outcome }

// Milliseconds from `from` up to, but not including, `to`.
pub data Span { from: Int, to: Int }

pub type MaxAge = Int where 1 <= it <= 1 << 60

pub spec fn covers(spans: [Span], now: Int) -> Bool {
  any span in spans { span.from <= now < span.to }
}

pub spec fn has_fresh_set(outcomes: [Outcome], now: Int, max_age_ms: Int) -> Bool {
  any each in outcomes {
    each.status is :released(at) and at <= now and now - each.batch.instant.time < max_age_ms
  }
}

pub spec fn are_apart(spans: [Span]) -> Bool {
  (every span in spans { span.from < span.to })
    and every i in 1..spans.size { spans[i - 1].to < spans[i].from }
}

pub fn find(outcomes: [Outcome], period: Span, max_age_ms: MaxAge) -> List<Span> {
  // The gaps are just the times at which the paver lacked a set, in order, and each in one piece.
  claim every now: Int {
    covers(result, now)
      == (period.from <= now < period.to and not has_fresh_set(outcomes, now, max_age_ms))
  }

  claim are_apart(result)

  var usable = outcomes.map(each => usable_span(each, max_age_ms))
  usable.sort_by(span => span.from)

  uncovered(period, usable)
}

// It's empty if the instant was never released, or was stale by then.
fn usable_span(outcome: Outcome, max_age_ms: MaxAge) -> Span {
  stale_at = outcome.time() + max_age_ms
  Span { from: if outcome.status is :released(at) { at } else { stale_at }, to: stale_at }
}

fn uncovered(period: Span, spans: [Span]) -> List<Span> {
  proved require every j in 0..spans.size {
    every i in 0..j { spans[i].from <= spans[j].from }
  }

  claim every now: Int {
    covers(result, now) == (period.from <= now < period.to and not covers(spans, now))
  }

  claim are_apart(result)

  var found = List<Span>(), reached = period.from
  for at, span in spans {
    invariant reached >= period.from
      and are_apart(found)
      and every gap in found { gap.to < reached }
    invariant every now: Int {
      covers(found, now)
        == (period.from <= now < min(reached, period.to) and not covers(spans, now))
    }

    invariant every done in 0..at { adds_nothing(spans[done], reached, period) }

    if adds_nothing(span, reached, period) { continue }
    if span.from > reached { found.push(Span { from: reached, to: span.from }) }
    reached = span.to
  }

  if reached < period.to { found.push(Span { from: reached, to: period.to }) }
  found
}

fn adds_nothing(span: Span, reached: Int, period: Span) -> Bool {
  span.to <= span.from or span.to <= reached or span.from >= period.to
}

// The instants that would have shortened a gap, counted by what went wrong with them.
pub data Causes { incomplete: Int, no_position: Int, late: Int }

// Returns the causes of each gap.
pub fn causes(found: [Span], outcomes: [Outcome], max_age_ms: MaxAge) -> List<Causes> {
  proved require receiver.are_by_time(outcomes)

  incomplete = outcomes.filter(each => each.status is :incomplete)
  unplaced = outcomes.filter(each => each.status is :no_position)
  released = outcomes.filter(each => each.status is :released(_))
  found.map(gap => Causes {
    incomplete: count_fresh_during(gap, incomplete, max_age_ms),
    no_position: count_fresh_during(gap, unplaced, max_age_ms),
    late: count_fresh_during(gap, released, max_age_ms),
  })
}

// Many gaps can share the same instants, so this counts them without visiting each.
fn count_fresh_during(gap: Span, outcomes: [Outcome], max_age_ms: MaxAge) -> Int {
  proved require receiver.are_by_time(outcomes)

  begun = outcomes[..outcomes.partition_point(each => each.time() < gap.to)]
  begun.size - begun.partition_point(each => each.time() + max_age_ms <= gap.from)
}
