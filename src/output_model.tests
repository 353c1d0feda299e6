// Writes out the model's answers, without any of the program's own formatting.
import ./channel { Value }
import ./limits { Limit }
import ./model { Case }
import ./peaks { Peak }
import ./sequence { Gap }
import ./survey { Row }

fn volts(microvolts: Int) -> Text {
  (sign, size) = (if microvolts < 0 { "-" } else { "" }, microvolts.abs())
  "{sign}{size / 1_000_000}.{(size % 1_000_000).zero_pad(6)}"
}

fn volts_and_range(value: Value) -> List<Text> {
  [volts(value.microvolts), ["20mV", "200mV", "2V", "20V", "200V"][Int(value.range)]]
}

pub fn expected_csv(rows: [Row]) -> Text {
  var csv = "frame,channel,count,status,volts,range\n"
  for row in rows {
    csv.add("{row.frame},{row.channel},{row.count},")
    csv.add(match row.reading {
      :measured(value) => "measured,{volts_and_range(value).join(",")}\n"
      :clipped_low(_) => "clipped low,,\n"
      :clipped_high(_) => "clipped high,,\n"
      :unsettled => "unsettled,,\n"
      :no_range => "no range,,\n"
    })
  }

  csv
}

fn expected_peak(found: Peak?) -> Text {
  peak = found else return "- - -"
  "{volts_and_range(peak.value).join(" ")} {peak.frame}"
}

// The table's lines, with single spaces between the columns.
pub fn expected_table(expected: Case) -> List<Text> {
  var lines: List<Text> = [
    "channel min V range frame max V range frame measured clipped low clipped high unsettled no range",
  ]

  for channel in 1..=expected.channels {
    rows = expected.rows_of(channel)
    var line = "{channel} {expected_peak(model.minimum_of(rows))}"
    line.add(" {expected_peak(model.maximum_of(rows))} {model.measured_in(rows).size}")
    for count in model.unmeasured_in(rows) { line.add(" {count}") }
    lines.push(line)
  }

  places = expected.gaps.size.with_noun("place")
  state: Text = if expected.is_healthy { "healthy" } else { "damaged in {places}" }
  lines + ["", "{expected.frames().with_noun("frame")} read. The file is {state}."]
}

pub fn expected_complaint(gap: Gap) -> Text {
  skipped = (gap.end - gap.start).with_noun("byte")
  unread: Text = if gap.strays == 0 {
    ""
  } else {
    ", {gap.strays.with_noun("sound block")} not read"
  }

  "readings: damage at byte {gap.start}: {skipped} skipped{unread}" + match gap.loss {
    :nothing if gap.strays > 0 => "\n"
    :nothing => ", no frames of this recording lost\n"
    :frames(first, last) => ", frames {first} to {last} lost\n"
    :frames_from(first) => ", any frames from {first} on lost\n"
  }
}

pub fn limit_line(limit: Limit) -> Text {
  last: Text = if limit.last is :frame(frame) { "{frame}" } else { "end" }
  "{limit.name} {limit.channel} {volts(limit.low)} {volts(limit.high)} {limit.first} {last} {limit.blind}\n"
}

pub fn expected_verdict(expected: Case, limit: Limit) -> Text {
  outcome = expected.outcome_of(limit)
  extremes = [outcome.minimum, outcome.maximum].map(found => found.map(volts) else "-").join(" ")
  start = "{limit.name} {limit.channel} {extremes} {outcome.longest_spell}"
  found = outcome.finding else return "{start} pass - -"
  verdict = if found.reason is :missing | :no_range | :blind { "unknown" } else { "fail" }
  "{start} {verdict} {found.reason.name.replace("_", " ")} {found.frame}"
}
