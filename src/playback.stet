// Plays a saved broadcast to a receiver.
import ./frame { Damage }
import ./receiver { Outcome, Receiver, Release }
import ./station { Station }

pub data Playback { outcomes: List<Outcome>, damage: List<Damage> }

// If a station is followed, the others' instants are left out, but their frames still tell the
// time.
pub fn play<E>(broadcast: [u8], followed: Station?, on_release: fn(Release) fails E) -> Playback
    fails E {
  var paver = Receiver.new(), damage = List<Damage>()
  frame.scan(broadcast, piece => match piece {
    :damaged(run) => damage.push(run)
    :good(heard) => {
      for release in paver.hear(heard) {
        if is_followed(release.site.station, followed) { on_release(release) }
      }
    }
  })

  Playback {
    outcomes: paver.outcomes().filter(each => is_followed(each.station(), followed)),
    damage,
  }
}

// Whether there were instants, and all of them came through with no damage.
pub fn Playback.is_clean(self) -> Bool {
  @damage.is_empty()
    and not @outcomes.is_empty()
    and @outcomes.all(each => each.status is :released(_))
}

fn is_followed(sender: Station, followed: Station?) -> Bool {
  followed is none or followed == sender
}
