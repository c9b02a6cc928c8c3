// Judges whether a recording shows that the paver could steer for the whole of a period.
import ./gaps { MaxAge, Span }
import ./message { Message }
import ./playback { Playback }
import ./receiver

// An end that the user didn't give is the recording's own.
pub data Period { span: Span, is_start_given: Bool, is_end_given: Bool }

pub data Verdict {
  period: Span,
  gaps: List<Span>,
  doubts_start: Bool,
  doubts_end: Bool,
  has_clash: Bool,  // Either base's sets may then hide the other's outage.
}

pub fn Verdict.is_all_clear(self) -> Bool {
  @gaps.is_empty() and not @doubts_start and not @doubts_end and not @has_clash
}

pub fn judge(
  played: Playback,
  period: Period,
  max_age_ms: MaxAge,
  heard: ProofOnly<List<Message>>,
) -> Verdict {
  proved require receiver.are_outcomes_of(played.outcomes, heard)
  claim result.gaps.is_empty() == every now in period.span.from..period.span.to {
    playback.could_steer(heard, now, max_age_ms)
  }

  prove every now: Int {
    gaps.has_fresh_set(played.outcomes, now, max_age_ms)
      == playback.could_steer(heard, now, max_age_ms)
  } by {
    playback.outcomes_tell_freshness(played.outcomes, heard, now, max_age_ms)
  }

  found = gaps.find(played.outcomes, period.span, max_age_ms)
  prove found.is_empty() or gaps.covers(found, found[0].from)

  // Damage carries no time, so at an end of the recording it may stand for an outage of any length.
  Verdict {
    period: period.span,
    gaps: found,
    doubts_start: not period.is_start_given and played.begins_with_damage(),
    doubts_end: not period.is_end_given and played.ends_in_damage(),
    has_clash: not played.clashes.is_empty(),
  }
}
