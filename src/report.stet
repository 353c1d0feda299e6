// Turns a survey into text.
import unicode { Align }
import ./channel { Value }
import ./judge { Judge }
import ./peaks { Peak, Peaks }
import ./sequence { Gap }
import ./survey { Row, Survey }

type Volts = Decimal(6)

const peak_headings: List<Text> = [
  "channel", "min V", "range", "frame", "max V", "range", "frame",
  "measured", "clipped low", "clipped high", "unsettled", "no range",
]

pub fn peak_table(survey: Survey) -> Text {
  var rows: List<List<Text>> = [peak_headings]
  for index, peaks in survey.peaks { rows.push(channel_cells(index + 1, peaks)) }
  unicode.format_table(rows, List.filled(peak_headings.size, Align.right))
    + "\n{file_summary(survey)}\n"
}

fn channel_cells(channel: Int, peaks: Peaks) -> List<Text> {
  var cells: List<Text> = ["{channel}"]
  cells.append(peak_cells(peaks.minimum))
  cells.append(peak_cells(peaks.maximum))
  for count in [
    peaks.measured,
    peaks.clipped_low,
    peaks.clipped_high,
    peaks.unsettled,
    peaks.no_range,
  ] {
    cells.push("{count}")
  }

  cells
}

fn peak_cells(found: Peak?) -> List<Text> {
  peak = found else return ["-", "-", "-"]
  [volts(peak.value), peak.value.range.label, "{peak.frame}"]
}

const verdict_headings: List<Text> = [
  "name", "channel", "min V", "max V", "blind", "verdict", "reason", "frame",
]

pub fn verdict_table(survey: Survey) -> Text {
  var rows: List<List<Text>> = [verdict_headings]
  for judge in survey.panel.judges { rows.push(limit_cells(judge, survey.length())) }

  (passed, failed, unknown) = (survey.tally(:passed), survey.tally(:failed), survey.tally(:unknown))
  unicode.format_table(rows, List.filled(verdict_headings.size, Align.right))
    + "\n{passed} passed, {failed} failed, {unknown} unknown.\n{file_summary(survey)}\n"
}

fn limit_cells(judge: Judge, length: Size?) -> List<Text> {
  finding = judge.finding(length)
  [
    judge.limit.name,
    "{judge.limit.channel}",
    if judge.peaks.minimum is some(peak) { volts(peak.value) } else { "-" },
    if judge.peaks.maximum is some(peak) { volts(peak.value) } else { "-" },
    "{judge.longest_spell}",
    judge.verdict(length).label,
    finding?.reason.label else "-",
    if finding is some(found) { "{found.frame}" } else { "-" },
  ]
}

fn volts(value: Value) -> Text { Volts.units(value.microvolts).text() }

fn file_summary(survey: Survey) -> Text {
  frames = survey.frames.with_noun("frame", "frames")
  if survey.is_healthy() { return "{frames} read. The file is healthy." }
  "{frames} read. The file is damaged in {survey.gaps.size.with_noun("place", "places")}."
}

pub const sample_headings = "frame,channel,count,status,volts,range\n"

// Only a measured sample has volts, so a spreadsheet's own maximum of that column is safe too.
pub fn sample_line(row: Row) -> Text {
  claim if row.reading is not :measured(_) { result.ends_with(",,\n") }

  outcome: Text = match row.reading {
    :measured(value) => "measured,{volts(value)},{value.range.label}"
    :clipped_low(_) => "clipped low,,"
    :clipped_high(_) => "clipped high,,"
    :unsettled => "unsettled,,"
    :no_range => "no range,,"
  }

  "{row.frame},{row.channel},{row.count},{outcome}\n"
}

pub fn describe_gap(gap: Gap) -> Text {
  var parts: List<Text> = ["{(gap.end - gap.start).with_noun("byte", "bytes")} skipped"]
  if gap.strays > 0 {
    parts.push("{gap.strays.with_noun("sound block", "sound blocks")} not read")
  }

  match gap.loss {
    // Sound blocks may hold frames that another line calls lost.
    :nothing => if gap.strays == 0 { parts.push("no frames of this recording lost") }
    :frames(first, last) => parts.push("frames {first} to {last} lost")
    :frames_from(first) => parts.push("any frames from {first} on lost")
  }

  "damage at byte {gap.start}: {parts.join(", ")}"
}
