// Plays a saved broadcast to a receiver.
import ./frame { Damage }
import ./gaps { MaxAge, Span }
import ./receiver { Outcome, Receiver, Release }
import ./station { Station }
import ./times { Time }

// The range of the times that the good frames carry.
pub data Extent { earliest: Time, latest: Time }

pub data Playback { outcomes: List<Outcome>, damage: List<Damage>, extent: Extent? }

// If a station is followed, the others' instants are left out, but their frames still tell the
// time.
pub fn play<E>(broadcast: [u8], followed: Station?, on_release: fn(Release) fails E) -> Playback
    fails E {
  var paver = Receiver.new(), damage = List<Damage>()
  var extent: Extent? = none
  for piece in frame.scan(broadcast) {
    match piece {
      :damaged(run) => damage.push(run)
      :good(heard) => {
        extent = widened(extent, heard.time())
        for release in paver.hear(heard) {
          if is_followed(release.site.station, followed) { on_release(release) }
        }
      }
    }
  }

  Playback {
    outcomes: paver.outcomes().filter(each => is_followed(each.station(), followed)),
    damage,
    extent,
  }
}

// Whether there were instants, and all of them came through with no damage.
pub fn Playback.is_clean(self) -> Bool {
  @damage.is_empty()
    and not @outcomes.is_empty()
    and @outcomes.all(each => each.status is :released(_))
}

// Returns the period that the recording speaks for. That lasts until its last instant would have
// gone stale, since otherwise the loss of that instant wouldn't show.
pub fn Playback.period(self, max_age_ms: MaxAge) -> Span? {
  extent = try @extent
  var end = extent.latest + 1
  if @outcomes.last() is some(last) { end = max(end, last.time() + max_age_ms) }

  // No later time can be written down.
  Span { from: extent.earliest, to: min(end, times.latest) }
}

fn widened(extent: Extent?, time: Time) -> Extent {
  so_far = extent else return Extent { earliest: time, latest: time }
  Extent { earliest: min(so_far.earliest, time), latest: max(so_far.latest, time) }
}

fn is_followed(sender: Station, followed: Station?) -> Bool {
  followed is none or followed == sender
}
