const rail = Limit {
  name: "rail",
  channel: 2,
  low: 4_900_000,
  high: 5_100_000,
  first: 2,
  last: :end,
  blind: 0,
}

fn expect_problem(line: [u8], problem: Problem) {
  expect parse(line) fails :bad_line(1, found) and found == problem
}

test "spaces, tabs, line ends and comments make no difference" {
  expect parse(
    each(
      "rail 2 4.9 5.1 2 end 0",
      "rail 2 4.9 5.1 2 end 0\r\n",
      " \trail\t2  4.9 \t5.1 2 end 0\t \r\n",
      "# rails\n\n \t\r\n  #rail 1 0 0 0 0 0\nrail 02 4.900000 0005.1 000000000002 end 00\n\n",
    )
  ) == [rail]
}

test "a comment needn't be UTF-8, but a name has to be ASCII" {
  expect parse(concat(["# 10 ", [0xb5], "V\nrail 2 4.9 5.1 2 end 0"])) == [rail]
  expect_problem(concat([[0xb5], " 1 0 1 0 1 0"]), :bad_name)
  expect_problem("{each("µ", "a.b", "a#", "a\rb", "\u{feff}a")} 1 0 1 0 1 0", :bad_name)
}

test "limits keep their order, and names and channels may repeat" {
  expect parse("rail 2 4.9 5.1 2 end 0\nrail 2 4.9 5.1 2 2 7\nrail 2 4.9 5.1 2 end 0\n")
    == [rail, Limit { ..rail, last: :frame(2), blind: 7 }, rail]
}

test "every field may be at its largest" {
  most = 999_999_999_999
  expect parse("-aZ_09 16 -9999.999999 9999.999999 {most} {most} {most}") == [
    Limit {
      name: "-aZ_09",
      channel: 16,
      low: -9_999_999_999,
      high: 9_999_999_999,
      first: most,
      last: :frame(most),
      blind: most,
    },
  ]
}

type Microvolts = Int where -9_999_999_999 <= it <= 9_999_999_999
type Volts = Decimal(6)

test "volts are exact, with or without their trailing zeros" (microvolts: Microvolts) {
  volts = Volts.units(microvolts).text()
  expect parse("rail 2 {volts} {volts.without_trailing_zeros()} 2 end 0")
    == [Limit { ..rail, low: microvolts, high: microvolts }]
}

test "malformed volts are refused" {
  volts = each(
    "-",
    "+1",
    "--1",
    ".5",
    "-.5",
    "1.",
    "1.2.3",
    "1.-2",
    "00001",
    "0.0000001",
    "1e1",
    "1,5",
    "1_0",
    "5V",
  )
  expect_problem("a 1 {volts} 9999 0 1 0", :bad_volts)
  expect_problem("a 1 -9999 {volts} 0 1 0", :bad_volts)
}

test "malformed numbers are refused" {
  number = each("-0", "+1", "1.0", "1_0", "0x1", "END", "0000000000001", "99999999999999999999")
  expect_problem("a {number} 0 1 0 1 0", :bad_number)
  expect_problem("a 1 0 1 {number} end 0", :bad_number)
  expect_problem("a 1 0 1 0 {number} 0", :bad_number)
  expect_problem("a 1 0 1 0 1 {number}", :bad_number)
}

test "a line with any other fault is refused" {
  expect_problem("a 1 0 1 0 1", :field_count)
  expect_problem("a 1 0 1 0 1 0 #note", :field_count)
  expect_problem("a 1 0 1 0 1\u{c}0", :field_count)
  expect_problem("a 1 0 1 0 1 0\r\r\n", :bad_number)
  expect_problem("a 1 0 1 end end 0", :bad_number)
  expect_problem("a 0 0 1 0 1 0", :bad_channel)
  expect_problem("a 17 0 1 0 1 0", :bad_channel)
  expect_problem("a 1 -0.1 -0.100001 0 1 0", :low_above_high)
  expect_problem("a 1 0 1 2 1 0", :first_above_last)
}

test "the first bad line is named, counting every line" {
  expect parse("# rails\r\n\ngood 1 0 1 0 1 0\nbad 1 1 0 0 1 0\nworse\n") fails :bad_line(
    4,
    :low_above_high,
  )
}

const rail_line = "rail 2 4.9 5.1 2 end 0"
const line_kinds: List<Text> = [rail_line, "# rails", " \t#", ""]
const line_ends: List<Text> = ["\n", "\r\n", "\r", "\r\r\n", "\r \n", "\n\r"]

// Editors disagree about whether a lone CR ends a line, so only refusing it is safe.
test "every limit that an editor would show is read, or else the line of a lone CR is named" {
  lines = List.filled_by(3, _ => each(line_kinds))
  text =
    "{rail_line}{each(line_ends)}{lines[0]}{each(line_ends)}{lines[1]}{each(line_ends)}{lines[2]}"
  (before, after) = text.trim_suffix("\r").replace("\r\n", "\n").cut('\r')
  if after is none {
    expect parse(text) == List.filled(1 + lines.count(line => line == rail_line), rail)
  } else {
    expect parse(text) fails :bad_line(number, _) and number == before.count("\n") + 1
  }
}

test "a comment may hold any byte but a CR or an LF" {
  byte = u8(each(0..256))
  if byte is '\r' | '\n' { return }
  expect parse(concat(["#", [byte], "x", [byte], "\n", rail_line])) == [rail]
}

test "a file without limits is refused" {
  expect parse(each("", "\n", " \t\r\n# rail 2 4.9 5.1 2 end 0")) fails :no_limits
}
