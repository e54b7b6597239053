import ./helpers { posting }

fn postings_in(source: [u8]) -> List<Posting> {
  var found = List<Posting>()
  each_posting(source, next => found.push(next))
  found
}

const west = "M1,West,top-up,2026-03-02,ZA,210,JFK,MIA,1202"

test "lines end in LF or CRLF, and empty ones are ignored" {
  expected = posting("West / top_up / 2 ZA210 JFK-MIA / 1202")
  expect postings_in("\n{west}\r\n\r\n{west}\n\n") == [expected, expected]
  expect postings_in(each("", "\n", "\r\n")) == []
  expect expected.line() == "{west}\n"
}

test "a spreadsheet's quotes and byte-order mark are read" {
  all_quoted = west.split(',').map(field => "\"{field}\"").join(",")
  expect postings_in("\u{feff}{all_quoted}\r\n") == postings_in("{west}\n")
}

test "only a name with a comma or a double quote is quoted" {
  expect quoted("Storm, Miami") == `"Storm, Miami"`
  expect quoted(`The "long" way`) == `"The ""long"" way"`
  plain = each("", " West ", "=1+1", "Zoë's; trip", "\u{feff}West")
  expect quoted(plain) == plain
}

test "what's written is read back" (written: List<Posting>) {
  expect postings_in(written.map(next => next.line()).join("")) == written
}

test "odd names and any miles are read back" {
  name = each<Text>(["", " West ", `"`, `,"",`, "\u{feff}West", "x".repeat(2_000_000)])
  huge = posting("West / flown / 2 ZA0 QQQ-QQQ / -{"9".repeat(6000)}")
  written = Posting { ..huge, trip: TripId { member: "M1", name } }
  expect postings_in(written.line()) == [written]
}

test "a field that the trips file wouldn't allow is refused, with its line's number" {
  faults: List<(Str, List<Str>, Str)> = [
    ("M1", ["", "m1", "M1 ", "\u{feff}M1"], "the member must be capitals and digits"),
    ("West", ["We\tst", "\"We\rst\""], "the name must be one line of plain text"),
    ("top-up", ["", "top_up", "Flown"], "the kind must be flown or top-up"),
    (
      "2026-03-02",
      ["2026-3-2", "2026-02-30", "0000-03-02"],
      "the date must be one such as 2026-01-02",
    ),
    ("ZA", ["za", "ZAA"], "the carrier must be a code such as ZA"),
    ("210", ["", "007", "+7", " 7", "7.0", "-1", "65536"], "the number must be a plain 0 to 65535"),
    ("JFK", ["jfk", "KJFK"], "the origin must be a code such as JFK"),
    ("MIA", ["", "MI"], "the destination must be a code such as JFK"),
    ("1202", ["", "-", "1.0", "1e3", "1_202", "1202 ", `"1,202"`], "the miles must be whole"),
    ("1202", ["1,202", "1202,"], "must have 9 fields, but has 10"),
    (west, [" ", `""`], "must have 9 fields, but has 1"),
    ("West", [`"West`, "\"We\nst\""], "a quote isn't closed"),
  ]

  (good, spellings, reason) = each(faults)
  source = "{west}\n\n{west.replace(good, each(spellings))}\n{west}\n"
  expect postings_in(source) fails BadLine { number: 3, reason }
}

test "a line that isn't CSV or isn't text is refused" {
  name: List<u8> = each([concat([`We"st`]), concat([`"We"st`]), concat(["We\rst"]), [0xff]])
  source = concat(["{west}\n", west.bytes.replace("West", name), "\n"])
  expect postings_in(source) fails BadLine { number: 2, .. }
}

test "a last line that was cut anywhere is refused" {
  line = "{west}\r\n"
  reason = "has no line ending, so its miles may have been cut short"
  expect postings_in(line + line[..each(1..line.size)]) fails BadLine { number: 2, reason }
}
