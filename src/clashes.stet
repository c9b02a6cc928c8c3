// Finds the station numbers that two bases used at once.
import ./arrivals
import ./message { Instant, Message }
import ./receiver { Outcome }
import ./station { Station }
import ./times { Time }

// Returns the first time for each such number.
pub fn find(outcomes: [Outcome], heard: ProofOnly<List<Message>>) -> Map<Station, Time> {
  proved require receiver.are_outcomes_of(outcomes, heard)
  claim are_first_clashes(result, heard)
  claim result.is_empty() != arrivals.has_clash(heard)

  // Each instant has one outcome, so two that share a station and a time are different bases'.
  var first_at = Map<Station, Time>()
  for at in 1..outcomes.size {
    invariant every sender, time in first_at {
      repeats(outcomes, sender, time) and time <= outcomes[at - 1].time()
    }

    invariant every done in 1..at {
      if is_repeat(outcomes, done) {
        first_at.get(outcomes[done].station()) is some(first) and first <= outcomes[done].time()
      }
    }

    (previous, each) = (outcomes[at - 1], outcomes[at])
    if previous.time() == each.time() and previous.station() == each.station() {
      _ = first_at.get_or_insert(each.station(), each.time())
    }
  }

  prove every sender: Station {
    every time: Time {
      repeats(outcomes, sender, time) == arrivals.clash_at(heard, sender, time)
    }
  } by {
    repeats_are_clashes(outcomes, heard, sender, time)
  }

  first_at
}

// ## What the claims mean

pub spec fn are_first_clashes(first_at: Map<Station, Time>, heard: [Message]) -> Bool {
  opaque
  (every sender, time in first_at { arrivals.clash_at(heard, sender, time) })
    and every sender: Station {
      every time: Time {
        if arrivals.clash_at(heard, sender, time) {
          first_at.get(sender) is some(first) and first <= time
        }
      }
    }
}

spec fn is_repeat(outcomes: [Outcome], at: Int) -> Bool {
  1 <= at < outcomes.size
    and outcomes[at - 1].time() == outcomes[at].time()
    and outcomes[at - 1].station() == outcomes[at].station()
}

spec fn repeats(outcomes: [Outcome], sender: Station, time: Time) -> Bool {
  any at, each in outcomes {
    is_repeat(outcomes, at) and each.station() == sender and each.time() == time
  }
}

// The outcomes are sorted by time and then station, so those that share both are side by side.
proof fn repeats_are_clashes(outcomes: [Outcome], heard: [Message], sender: Station, time: Time) {
  require receiver.are_outcomes_of(outcomes, heard)
  claim repeats(outcomes, sender, time) == arrivals.clash_at(heard, sender, time)
}
