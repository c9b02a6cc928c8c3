// The CSV tables, summaries and warnings that the commands print. No cell can need quotes.
import ./coverage { Verdict }
import ./gaps { MaxAge, Span }
import ./measurement { Measurement, Signal }
import ./packer { Broadcast, Observation, Refused }
import ./packing { Summary }
import ./playback { Playback }
import ./receiver { Outcome, Release }
import ./times

// `pack` can read this table, and checks the base's columns against its table of stations.
pub const measurements_header =
  "time,station,satellite,signal,range,phase,strength,base_x,base_y,base_z\n"

pub fn measurement_rows(release: Release) -> Text {
  position = release.site.position
  instant = "{times.format(release.complete.batch.instant.time)},{release.site.station}"
  base = "{position.x},{position.y},{position.z}"
  var rows = ""
  for part in release.complete.parts {
    for Measurement { cell, reading } in part {
      rows.add("{instant},{cell.satellite},{cell.signal},")
      rows.add("{reading.range},{reading.phase},{reading.strength},{base}\n")
    }
  }

  rows
}

pub fn instants_table(outcomes: [Outcome]) -> Text {
  var rows = "time,station,frames_heard,frames_sent,status,released_at\n"
  for each in outcomes {
    rows.add(
      "{times.format(each.time())},{each.station()},{each.frames_heard},{each.batch.frame_count},"
    )
    rows.add(match each.status {
      :released(at) => "released,{times.format(at)}\n"
      :incomplete => "incomplete,\n"
      :no_position => "no_position,\n"
    })
  }

  rows
}

pub fn gaps_table(found: [Span], outcomes: [Outcome], max_age_ms: MaxAge) -> Text {
  proved require receiver.are_by_time(outcomes)

  var rows = "from,to,seconds,incomplete,no_position,late\n"
  for at, causes in gaps.causes(found, outcomes, max_age_ms) {
    gap = found[at]
    rows.add("{times.format(gap.from)},{times.format(gap.to)},{seconds(gap)},")
    rows.add("{causes.incomplete},{causes.no_position},{causes.late}\n")
  }

  rows
}

type Seconds = Decimal(3)

fn seconds(span: Span) -> Seconds { Seconds.units(span.to - span.from) }

pub fn pack_summary(broadcast: Broadcast) -> Text {
  instants = broadcast.instants.size.with_noun("instant", "instants")
  frames = broadcast.frame_count.with_commas()
  total = "packed {instants} into {frames} frames, {broadcast.bytes.size.with_commas()} bytes"
  ([total] + loss_lines(broadcast.instants)).join("\n")
}

pub fn refusal(refused: Refused) -> Text {
  why = match refused.reason {
    :too_large => "even the best signal doesn't fit, so raise --frame-bytes or --max-frames"
    :too_little_room(satellites) => too_few("the best signal fits for", satellites)
    :too_few_satellites(left) =>
      too_few("dropping the signals that are crowded out or held would leave", left)
  }

  "station {refused.site.station} at {times.format(refused.time)}: {why}"
}

fn too_few(cause: Str, count: Int) -> Text {
  satellites = count.with_noun("satellite", "satellites")
  "{cause} only {satellites}, so raise --frame-bytes or --max-frames, or lower --min-satellites"
}

pub fn plan_table(observations: [Observation], sent: [Summary], frames_needed: [Int]) -> Text {
  require observations.size == sent.size == frames_needed.size

  var rows = "time,station,frames,frames_needed,dropped_signals,held_signals,dropped_satellites\n"
  for at, Observation { site, time, .. } in observations {
    Summary { frame_count, copy_count, omitted, .. } = sent[at]
    rows.add("{times.format(time)},{site.station},{frame_count + copy_count},{frames_needed[at]},")
    rows.add("{spaced(omitted.crowded_out)},{spaced(omitted.held)},{spaced(omitted.satellites)}\n")
  }

  rows
}

fn spaced<T: Shown>(numbers: [T]) -> Text { numbers.map(each => "{each}").join(" ") }

pub fn plan_summary(sent: [Summary], frames_needed: [Int]) -> Text {
  most = frames_needed.max() else panic("a table with no rows is refused")
  var advice = "everything fits in {most.with_noun("frame", "frames")} an instant"
  if sent.any(each => each.copies_wanted > 0) {
    advice.add(", or {(2 * most).with_commas()} sent twice")
  }

  (loss_lines(sent) + [advice]).join("\n")
}

fn loss_lines(sent: [Summary]) -> List<Text> {
  var drops = Map<Signal, Int>()
  for Summary { omitted, .. } in sent {
    for signal in omitted.crowded_out { drops.increment(signal) }
    for signal in omitted.held { drops.increment(signal) }
  }

  instants = sent.size.with_noun("instant", "instants")
  var lines = drops.keys()
    .sorted()
    .map(signal => "dropped signal {signal} from {drops[signal].with_commas()} of {instants}")

  thinned = sent.count(each => not each.omitted.satellites.is_empty())
  if thinned > 0 {
    lines.push("dropped satellites from {thinned.with_commas()} of {instants}")
  }

  cut_short = sent.count(each => each.lacks_copies())
  if cut_short > 0 {
    lines.push(
      "--max-frames left no room to copy every frame in {cut_short.with_commas()} of {instants}"
    )
  }

  lines
}

pub fn gaps_summary(played: Playback, verdict: Verdict) -> Text {
  count = verdict.gaps.size.with_noun("gap", "gaps")
  lost = verdict.gaps.sum(seconds)
  var findings: List<Text> = [
    "{count}: no complete, fresh set for {lost} of {seconds(verdict.period)} seconds",
  ]
  if verdict.doubts_start {
    findings.push("the recording begins with damage, which may hide a gap, so give --from")
  }

  if verdict.doubts_end {
    findings.push("the recording ends in damage, which may hide a gap, so give --to")
  }

  playback_summary(played, findings)
}

// A command's own findings come after what was heard, and before any clashes.
pub fn playback_summary(played: Playback, findings: [Text] = []) -> Text {
  var summary = reception_summary(played)
  for line in findings { summary.add("\n{line}") }
  for number in played.clashes.keys().sorted() {
    time = times.format(played.clashes[number])
    summary.add("\ntwo bases used station {number} at once, first at {time}")
  }

  summary
}

fn reception_summary(played: Playback) -> Text {
  var lines = ""
  for run in played.damage {
    lines.add(
      "skipped {run.size.with_noun("damaged byte", "damaged bytes")} at offset {run.offset}\n"
    )
  }

  outcomes = played.outcomes
  released = outcomes.count(each => each.status is :released(_))
  incomplete = outcomes.count(each => each.status is :incomplete)
  unplaced = outcomes.count(each => each.status is :no_position)
  lines.add("released {released.with_commas()} of {outcomes.size.with_noun("instant", "instants")}")
  if incomplete > 0 { lines.add(", {incomplete.with_commas()} incomplete") }
  if unplaced > 0 {
    lines.add(", {unplaced.with_commas()} with no base position")
  }

  lines
}
