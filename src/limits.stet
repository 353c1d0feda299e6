// Reads a limits file, which has a line for each limit: NAME CHANNEL LOW HIGH FIRST LAST BLIND.
import ./blocks { max_channels }

pub type ChannelNumber = Int where 1 <= it <= max_channels

// Where a window stops: at a frame, which is inside it, or with the recording.
pub type Last = frame(Size) | end

// `low` and `high` are in microvolts. `blind` is the longest spell that's allowed, in frames.
pub data Limit {
  name: Text,
  channel: ChannelNumber,
  low: Int,
  high: Int,
  first: Size,
  last: Last,
  blind: Size,
} where last is not :frame(frame) or first <= frame

// Whether one of a recording's frames is inside the window.
pub fn Limit.applies_to(self, frame: Int) -> Bool {
  @first <= frame and (@last is not :frame(last) or frame <= last)
}

pub table Problem  | message: Str {
  field_count      | "expected NAME CHANNEL LOW HIGH FIRST LAST BLIND"
  bad_name         | "NAME may only have ASCII letters, digits, - and _"
  bad_channel      | "CHANNEL has to be from 1 to 16"
  bad_volts        | "LOW and HIGH need 1 to 4 digits, and 1 to 6 more after any point"
  bad_number       | "CHANNEL, FIRST, LAST and BLIND need 1 to 12 digits, though LAST may be end"
  low_above_high   | "LOW is above HIGH"
  first_above_last | "FIRST is above LAST"
  lone_cr          | "a comment may only have a CR at the end of its line"
}

pub type Refusal = bad_line(number: Int, problem: Problem) | no_limits

Refusal is Shown {
  fn text(self) -> Text {
    match self {
      :bad_line(number, problem) => "line {number} of the limits file: {problem.message}"
      :no_limits => "the limits file has no limits"
    }
  }
}

// This takes bytes, so that a comment can be in any encoding.
pub fn parse(text: [u8]) -> List<Limit> {
  // With no limits, any recording would seem to pass.
  claim if succeeds { not result.is_empty() }

  var limits = List<Limit>()
  for index, line in text.split('\n').list() {
    found = parse_line(line.strip_suffix("\r") else line) catch problem {
      fail Refusal.bad_line(index + 1, problem)
    }

    if found is some(limit) { limits.push(limit) }
  }

  if limits.is_empty() { fail Refusal.no_limits }
  limits
}

// Returns none for a blank line or a comment.
fn parse_line(line: [u8]) -> Limit? {
  fields = fields_of(line)
  if fields.is_empty() { return none }
  if not fields[0].starts_with("#") { return parse_limit(fields) }

  // An editor may show what follows a CR as a line of its own, and that could be a limit.
  if line.has('\r') { fail Problem.lone_cr }
  none
}

fn fields_of(line: [u8]) -> List<[u8]> {
  line.split_where(byte => byte is ' ' | '\t').filter(field => not field.is_empty())
}

fn parse_limit(fields: [[u8]]) -> Limit {
  if fields.size != 7 { fail Problem.field_count }
  name = parse_name(fields[0])
  channel = ChannelNumber.of(parse_number(fields[1])) else fail Problem.bad_channel
  low = parse_microvolts(fields[2]) else fail Problem.bad_volts
  high = parse_microvolts(fields[3]) else fail Problem.bad_volts
  first = parse_number(fields[4])
  last: Last = if fields[5] == "end" { :end } else { :frame(parse_number(fields[5])) }
  blind = parse_number(fields[6])

  if low > high { fail Problem.low_above_high }
  if last is :frame(frame) and first > frame { fail Problem.first_above_last }
  Limit { name, channel, low, high, first, last, blind }
}

fn parse_name(field: [u8]) -> Text {
  name = field.utf8() else fail Problem.bad_name
  if not field.all(byte => byte is 'a'..='z' | 'A'..='Z' | '0'..='9' | '-' | '_') {
    fail Problem.bad_name
  }

  name
}

fn parse_number(field: [u8]) -> Size {
  if field.size > 12 { fail Problem.bad_number }
  number = field.parse_digits(10) else fail Problem.bad_number
  Size.of(number) else panic("twelve digits fit in a Size")
}

fn parse_microvolts(field: [u8]) -> Int? {
  (whole, after_point) = (field.strip_prefix("-") else field).cut('.')
  fraction = after_point else "0".bytes
  if not (1 <= whole.size <= 4 and 1 <= fraction.size <= 6) { return none }
  microvolts = try concat([whole, fraction, "000000".bytes[fraction.size..]]).parse_digits(10)
  if field.starts_with("-") { -microvolts } else { microvolts }
}
