// Plays a saved broadcast to a receiver.
import ./arrivals
import ./clashes
import ./frame { Damage }
import ./gaps { MaxAge, Span }
import ./message { Instant, Message }
import ./receiver { Outcome, Receiver, Release }
import ./station { Station }
import ./times { Time }

// The range of the times that the good frames carry.
pub data Extent { earliest: Time, latest: Time }

pub data Playback {
  outcomes: List<Outcome>,
  clashes: Map<Station, Time>,  // When two bases first used each of these numbers at once.
  damage: List<Damage>,
  byte_count: Size,
  extent: Extent?,
}

// If a station is followed, the others' frames count toward the extent, but never reach the
// receiver. There they would move its clock, and could reorder the instants that share a time.
pub fn play<E>(broadcast: [u8], followed: Station?, on_release: fn(Release) fails E) -> Playback
    fails E {
  spec messages = followed_messages(frame.messages_in(broadcast), followed)
  claim if succeeds {
    receiver.are_outcomes_of(result.outcomes, messages)
      and clashes.are_first_clashes(result.clashes, messages)
      and result.clashes.is_empty() != arrivals.has_clash(messages)
      and result.byte_count == broadcast.size
      and result.damage == frame.damage_among(frame.pieces_in(broadcast))
      and is_extent_of(result.extent, frame.messages_in(broadcast))
  }

  // Each usable instant of a followed station is delivered once, and nothing else is.
  claim before deliver(release, _) {
    release.comes_from(messages) and follows(followed, release.complete.batch.instant)
  }

  claim before deliver(release, _) { not was_delivered(release.complete.batch.instant) }
  claim if succeeds { has_delivered_all(messages) }

  spec pieces = frame.pieces_in(broadcast)
  spec var done: List<frame.Piece> = []
  var paver = Receiver.new(), damage = List<Damage>()
  var extent: Extent? = none
  for piece in frame.scan(broadcast) {
    invariant done + _rest.remaining() == pieces
    invariant paver.heard == followed_messages(frame.messages_among(done), followed)
    invariant damage == frame.damage_among(done)
    invariant is_extent_of(extent, frame.messages_among(done))
    invariant has_delivered_all(paver.heard)

    spec done = done + [piece]
    match piece {
      :damaged(run) => damage.push(run)
      :good(received) => {
        extent = widened(extent, received.time())
        if not is_followed(received.sender(), followed) { continue }

        spec earlier = paver.heard
        releases = paver.hear(received)
        proof earlier_pieces_give_earlier_messages(done, pieces, followed)
        for at, release in releases {
          invariant every instant: Instant {
            was_delivered(instant)
              == (arrivals.is_usable(earlier, instant)
                or releases[..at].count(each => each.complete.batch.instant == instant) > 0)
          }

          proof receiver.still_comes_from(release, paver.heard, messages)
          prove releases[..at + 1].count(
            each => each.complete.batch.instant == release.complete.batch.instant
          ) <= releases.count(each => each.complete.batch.instant == release.complete.batch.instant)
          deliver(release, on_release)
        }
      }
    }
  }

  outcomes = paver.outcomes()
  first_clashes = clashes.find(outcomes, paver.heard)
  Playback { outcomes, clashes: first_clashes, damage, byte_count: broadcast.size, extent }
}

// A claim can't name a callback's calls, so they all have to go through here.
fn deliver<E>(release: Release, on_release: fn(Release) fails E) fails E { on_release(release) }

spec fn was_delivered(instant: Instant) -> Bool {
  any deliver(release, _) returned _ { release.complete.batch.instant == instant }
}

spec fn has_delivered_all(heard: [Message]) -> Bool {
  every instant: Instant { was_delivered(instant) == arrivals.is_usable(heard, instant) }
}

pub spec fn follows(followed: Station?, instant: Instant) -> Bool {
  if followed is some(chosen) { instant.base.station == chosen } else { true }
}

// The messages that the paver goes by, for its clock as well as its instants.
pub spec fn followed_messages(heard: [Message], followed: Station?) -> List<Message> {
  heard.filter(each => if followed is some(chosen) { each.sender() == chosen } else { true })
}

// Following a station leaves out the others' instants, and costs its own nothing.
pub proof fn leaves_out_only_others(heard: [Message], followed: Station?, instant: Instant) {
  spec kept = followed_messages(heard, followed)
  claim if followed is none { kept == heard }
  claim if follows(followed, instant) {
    arrivals.has_any_frame(kept, instant) == arrivals.has_any_frame(heard, instant)
      and arrivals.has_all_frames(kept, instant) == arrivals.has_all_frames(heard, instant)
      and arrivals.is_usable(kept, instant) == arrivals.is_usable(heard, instant)
  } else {
    not arrivals.has_any_frame(kept, instant) and not arrivals.is_usable(kept, instant)
  }
}

// So no claim about the followed station depends on another's message, wherever that arrives.
pub proof fn ignores_a_neighbor(
  earlier: [Message],
  added: Message,
  later: [Message],
  chosen: Station,
) {
  require added.sender() != chosen
  claim followed_messages(earlier + [added] + later, chosen)
    == followed_messages(earlier + later, chosen)
}

pub spec fn is_extent_of(extent: Extent?, heard: [Message]) -> Bool {
  Extent { earliest, latest } = extent else return heard.is_empty()
  (every each in heard { earliest <= each.time() <= latest })
    and (any each in heard { each.time() == earliest })
    and any each in heard { each.time() == latest }
}

// Whether the paver had a complete, fresh set at `now`, going by the messages alone.
pub spec fn could_steer(heard: [Message], now: Int, max_age_ms: Int) -> Bool {
  opaque
  any instant: Instant {
    arrivals.is_usable_at(heard, instant, now) and 0 <= now - instant.time < max_age_ms
  }
}

pub proof fn outcomes_tell_freshness(
  outcomes: [Outcome],
  heard: [Message],
  now: Int,
  max_age_ms: Int,
) {
  require receiver.are_outcomes_of(outcomes, heard)
  claim gaps.has_fresh_set(outcomes, now, max_age_ms) == could_steer(heard, now, max_age_ms)

  prove every instant: Instant {
    arrivals.is_usable_at(heard, instant, now)
        == (arrivals.release_time(heard, instant) is some(at) and at <= now)
      and if arrivals.release_time(heard, instant) is some(at) {
        instant.time <= at and arrivals.has_any_frame(heard, instant)
      }
  } by {
    arrivals.is_usable_from_release(heard, instant, now)
  }
}

proof fn earlier_pieces_give_earlier_messages(
  done: [frame.Piece],
  pieces: [frame.Piece],
  followed: Station?,
) {
  require done.is_prefix_of(pieces)
  claim followed_messages(frame.messages_among(done), followed)
    .is_prefix_of(followed_messages(frame.messages_among(pieces), followed))
}

// Whether there were instants, and all of them came through with no damage and no clash.
pub fn Playback.is_clean(self) -> Bool {
  @damage.is_empty()
    and @clashes.is_empty()
    and not @outcomes.is_empty()
    and @outcomes.all(each => each.status is :released(_))
}

pub fn Playback.begins_with_damage(self) -> Bool { @damage.any(run => run.offset == 0) }

pub fn Playback.ends_in_damage(self) -> Bool {
  @damage.any(run => run.offset + run.size >= @byte_count)
}

// Returns the period that the recording speaks for. That lasts until its last instant would have
// gone stale, since otherwise the loss of that instant wouldn't show.
pub fn Playback.period(self, max_age_ms: MaxAge) -> Span? {
  claim (result is none) == (@extent is none)
  claim if result is some(span) and @extent is some(recorded) and receiver.are_by_time(@outcomes) {
    span.from == recorded.earliest and every now in span.from..times.latest {
      (now < span.to)
        == (now <= recorded.latest
          or any each in @outcomes { now - each.batch.instant.time < max_age_ms })
    }
  }

  extent = try @extent
  var end = extent.latest + 1
  if @outcomes.last() is some(last) { end = max(end, last.time() + max_age_ms) }

  // No later time can be written down.
  Span { from: extent.earliest, to: min(end, times.latest) }
}

fn widened(extent: Extent?, time: Time) -> Extent {
  so_far = extent else return Extent { earliest: time, latest: time }
  Extent { earliest: min(so_far.earliest, time), latest: max(so_far.latest, time) }
}

fn is_followed(sender: Station, followed: Station?) -> Bool {
  followed is none or followed == sender
}
