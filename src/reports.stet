// The CSV tables and summaries that the commands print. No cell can need quotes.
import ./gaps { MaxAge, Span }
import ./measurement { Measurement }
import ./packer { Broadcast }
import ./playback { Playback }
import ./receiver { Outcome, Release }
import ./times

// `pack` can read this table, and checks the base's columns against its table of stations.
pub const measurements_header =
  "time,station,satellite,signal,range,phase,strength,base_x,base_y,base_z\n"

pub fn measurement_rows(release: Release) -> Text {
  position = release.site.position
  instant = "{times.format(release.complete.batch.instant.time)},{release.site.station}"
  base = "{position.x},{position.y},{position.z}"
  var rows = ""
  for part in release.complete.parts {
    for Measurement { cell, reading } in part {
      rows.add("{instant},{cell.satellite},{cell.signal},")
      rows.add("{reading.range},{reading.phase},{reading.strength},{base}\n")
    }
  }

  rows
}

pub fn instants_table(outcomes: [Outcome]) -> Text {
  var rows = "time,station,frames_heard,frames_sent,status,released_at\n"
  for each in outcomes {
    rows.add(
      "{times.format(each.time())},{each.station()},{each.frames_heard},{each.batch.frame_count},"
    )
    rows.add(match each.status {
      :released(at) => "released,{times.format(at)}\n"
      :incomplete => "incomplete,\n"
      :no_position => "no_position,\n"
    })
  }

  rows
}

pub fn gaps_table(found: [Span], outcomes: [Outcome], max_age_ms: MaxAge) -> Text {
  proved require receiver.are_by_time(outcomes)

  var rows = "from,to,seconds,incomplete,no_position,late\n"
  for at, causes in gaps.causes(found, outcomes, max_age_ms) {
    gap = found[at]
    rows.add("{times.format(gap.from)},{times.format(gap.to)},{seconds(gap)},")
    rows.add("{causes.incomplete},{causes.no_position},{causes.late}\n")
  }

  rows
}

pub fn gaps_summary(found: [Span], period: Span) -> Text {
  count = found.size.with_noun("gap", "gaps")
  "{count}: no complete, fresh set for {found.sum(seconds)} of {seconds(period)} seconds"
}

type Seconds = Decimal(3)

fn seconds(span: Span) -> Seconds { Seconds.units(span.to - span.from) }

pub fn pack_summary(instant_count: Int, broadcast: Broadcast) -> Text {
  instants = instant_count.with_noun("instant", "instants")
  frames = broadcast.frame_count.with_commas()
  var lines = "packed {instants} into {frames} frames, {broadcast.bytes.size.with_commas()} bytes"
  for signal in broadcast.drops.keys().sorted() {
    lines.add(
      "\ndropped signal {signal} from {broadcast.drops[signal].with_commas()} of {instants}"
    )
  }

  lines
}

pub fn playback_summary(played: Playback) -> Text {
  var lines = ""
  for run in played.damage {
    lines.add(
      "skipped {run.size.with_noun("damaged byte", "damaged bytes")} at offset {run.offset}\n"
    )
  }

  outcomes = played.outcomes
  released = outcomes.count(each => each.status is :released(_))
  incomplete = outcomes.count(each => each.status is :incomplete)
  unplaced = outcomes.count(each => each.status is :no_position)
  lines.add("released {released.with_commas()} of {outcomes.size.with_noun("instant", "instants")}")
  if incomplete > 0 { lines.add(", {incomplete.with_commas()} incomplete") }
  if unplaced > 0 {
    lines.add(", {unplaced.with_commas()} with no base position")
  }

  lines
}
