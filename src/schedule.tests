// When a test's night begins, unless it says otherwise. That's midnight in UTC.
pub const launch = Moment.epoch()

// A test may write a schedule on one line, with a semicolon between its items.
pub fn read_items(text: Str) -> List<Item> {
  parse(text.replace(";", "\n"), launch, Zone.new_utc()).items
}

fn problem_with(text: Str) -> Text {
  _ = read_items(text) catch e { return "{e.number}: {e.problem}" }
  "none"
}

test "every kind of line is read" {
  text = """
    \u{feff}# The small hours
    feature 9m protected

    song#1  3m20s optional 2 shorten-to 1m  # A comment begins a word.\r
    ident   8s    leads-in shorten-to 3s
    news    3m    at 02:00
    show    1h    window 1m shorten-to 30m at +3h
    """
  two = launch + 2h
  three = launch + 3h
  expect read_items(text) == [
    Item { name: "feature", length: 9m },
    Item { name: "song#1", length: 200s, role: :optional(2), shorten_to: 1m },
    Item { name: "ident", length: 8s, shorten_to: 3s, leads_in: true },
    Item { name: "news", length: 3m, role: :fixed(Window { at: two, closes: two + 5s }) },
    Item {
      name: "show",
      length: 1h,
      role: :fixed(Window { at: three, closes: three + 1m }),
      shorten_to: 30m,
    },
  ]
}

test problem_with {
  "\n\nsong"                       => "3: expected a name and a length"
  "a*b 1s"                         => "1: a name has at most 255 bytes, and no * or control character"
  "a 0s"                           => "1: expected a length of time above zero, such as 3m20s"
  "a 1m shorten-to"                => "1: expected a length of time above zero, such as 3m20s"
  "a 1m at two"                    => "1: expected a time such as 02:00, +90s or 2027-01-09T02:00:00Z"
  "a 1m optional"                  => "1: optional needs a whole number"
  "a 1m protect"                   => "1: unknown word protect"
  "a 1m at +1s at +2s"             => "1: at is given twice"
  "a 1m at +1s optional 1"         => "1: a fixed event can't be optional"
  "a 1m window 1s"                 => "1: only a fixed event has a window"
  "a 1m protected shorten-to 1s"   => "1: a protected item can't be shortened"
  "a 1m shorten-to 1m"             => "1: shorten-to has to be less than the length"
  "a 1s\nb 11111111120m"           => "2: this would end after the year 9999"
  "a 1s at +2m\nb 1s\nc 1s at +1m" => "3: this time isn't after the one before it"
}

test "a lead-in has no time or number, and a fixed event follows its row" {
  expect problem_with("a 1s leads-in protected\n\nb 1s leads-in\nnews 1m at +1m") == "none"
  expect problem_with("a 1s leads-in optional 1\nnews 1m at +1m")
    == "1: a lead-in can't be optional"
  expect problem_with("a 1s at +1s leads-in\nnews 1m at +1m")
    == "1: a lead-in can't have a time of its own"

  before = each("news 1m at +1s", "a 1s leads-in")
  expect problem_with("{before}\nb 1s leads-in\n" + each("", "song 1s\nnews 1m at +1m"))
    == "2: a lead-in has to be followed by a fixed event or another lead-in"
}

test "filler may stand anywhere, and takes no time from the running order" {
  order = "ident 8s leads-in\nnews 1m at 23:50"
  text = "a 10s filler\n" + order.replace("\n", "\nb 1m filler\n") + "\nc 1h filler"
  fillers = [("a", 10s), ("b", 1m), ("c", 1h)].map(((name, length)) => {
    Item { name, length, role: :filler, shorten_to: 0s }
  })

  expect read_items(text) == read_items(order) + fillers
}

test "filler takes no other words, and is at least 10s long" {
  other = each("optional 1", "at +1m", "window 1s", "shorten-to 5s", "protected", "leads-in")
  expect problem_with(each("a 1m filler {other}", "a 1m {other} filler"))
    == "1: filler takes no other words"
}

expect problem_with("a 9.999s filler") == "1: filler has to be at least 10s long"
expect problem_with("a 11111111120m filler") == "1: this would end after the year 9999"
