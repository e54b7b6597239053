// Writes the ledger back with one line for each entry.
fn summed(lines: [Text]) -> List<Text> {
  var balances = List<Text>()
  for trip, of_trip in Ledger.decode(lines.join("\n") + "\n").by_trip {
    for entry, miles in of_trip.by_entry {
      balances.push(Posting { trip, entry, miles }.line().trim())
    }
  }

  balances
}

const west = "M1,West,flown,2026-03-02,ZA,210,JFK,MIA"

test "lines that differ only in their miles are one entry" {
  in_quotes = west.replace("West", `"West"`)
  expect summed(["{west},500", "{west},500", "{in_quotes},-1200"]) == ["{west},-200"]
}

test "any other difference makes another entry, and one that was undone keeps its place" {
  changes: List<(Str, Str)> = [
    ("M1", "M2"),
    ("West", "west"),
    ("West", "West "),
    ("flown", "top-up"),
    ("-02", "-03"),
    ("ZA", "ZB"),
    ("210", "21"),
    ("JFK", "LGA"),
    ("MIA", "FLL"),
  ]

  (from, to) = each(changes)
  other = west.replace(from, to)
  expect summed(["{west},1", "{west},-1", "{other},2", "{west},3"]) == ["{west},3", "{other},2"]
}

test "a balance can't overflow" {
  expect summed(["{west},{Int.max_value()}", "{west},1"]) == ["{west},9223372036854775808"]
}
