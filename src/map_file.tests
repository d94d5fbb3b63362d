import ./samples { campus_map }

fn problem(text: [u8]) -> Text {
  _ = parse(text) catch e { return e.message }
  "none"
}

test "reads the sample map" {
  parsed = parse(campus_map)
  expect parsed.pipe_count() == 7 and parsed.valves.size == 6 and parsed.sources.keys() == ["city"]
  expect parsed.buildings.filter(it => it.is_protected).map(it => it.name) == ["clinic"]
  expect parsed.buildings[3].feeds == ["west", "north"]
  expect parsed.dry_buildings(Set.of(["V6"])).map(it => it.name) == ["pavilion"]
}

test "lines may come in any order, from any editor" {
  expect problem("\u{feff}valve\tV s a\r\n\r\npipe a # note\r\nsource s") == "none"
}

test "a mistake is reported with its line" {
  start = "source s\npipe a\nvalve V s a\n"
  for (line, message) in [
    ("tap T a", "expected source, pipe, valve, joint, building or protected"),
    ("pipe", "expected `pipe NAME...`"),
    ("source a", "pipe a is declared twice"),
    ("pipe b", "pipe b isn't connected to any source"),
    ("valve V a s", "valve V is declared twice"),
    ("valve W a b", "pipe b isn't declared"),
    ("valve W a a", "pipe a is named twice"),
    ("valve W s a broken", "expected `valve NAME PIPE PIPE` or `joint PIPE PIPE`"),
    ("joint a", "expected `valve NAME PIPE PIPE` or `joint PIPE PIPE`"),
    ("protected clinic", "expected `protected NAME PIPE...`"),
    ("building hall b", "pipe b isn't declared"),
    ("building \u{1b}[2J a", "a name has a character that can't be printed"),
  ] {
    expect problem(start + line) == "line 4: {message}"
  }

  expect problem(start + "building b a\nprotected b a") == "line 5: building b is declared twice"
  expect problem("") == "it has no source"
  expect problem([0xff]) == "it isn't UTF-8 text"
}

test "a damaged map is refused, or else supplies every building" (position: u16, new_byte: u8?) {
  var damaged = copy campus_map
  index = Int(position) % damaged.size
  if new_byte is some(byte) { damaged[index] = byte } else { damaged.truncate(index) }

  parsed = parse(damaged) catch _ { return }
  expect parsed.dry_buildings(Set()).is_empty()
}

test "a valve isn't lost in the comment above it, when only a CR ends that line" {
  expect problem("source s\npipe a\nvalve V s a\n# The bypass\rvalve W s a\n")
    == "line 4: it has a line break other than LF or CR LF"
}

test "pipes main#1 and main#2 aren't taken for one" {
  expect problem("source s\npipe main#1 main#2\nvalve V s main#1\nvalve W s main#2\n")
    == "line 2: a name can't have a `#` in it, and a comment needs a space before it"
}

// Unicode's line breaks, any of which an editor may show as one.
const line_endings: [Str] = ["\n", "\r\n", "\r", "\u{b}", "\u{c}", "\u{85}", "\u{2028}", "\u{2029}"]

test "however a line ends, a map is read as it looks, or else refused" {
  lines: [Str] = ["source s", "pipe a", "valve V s a", "valve W s a", "protected b a", "source t"]
  (odd_line, comment) = (each(0..6), each("", " # note", "# note", " #note", "#"))
  ending = each(line_endings)
  var text = ""
  for at, line in lines {
    text.add(if at == odd_line { "{line}{comment}{ending}" } else { "{line}\n" })
  }

  parsed = parse(text) catch _ {
    expect not ending.ends_with("\n")
    return
  }

  expect parsed.pipe_count() == 3 and parsed.sources.keys() == ["s", "t"]
  expect parsed.valves.keys() == ["V", "W"] and parsed.buildings.map(it => it.name) == ["b"]
}

test "whatever is in a name, it's read whole, or else the map is refused" {
  mark = Char(u8(each(0..=255)))
  (first, second) = ("main{mark}1", "main{mark}2")
  parsed = parse("source s\npipe {first} {second}\nvalve V s {first}\nvalve W s {second}") catch _ {
    expect mark == '#' or not is_name(first)
    return
  }

  expect parsed.pipe_count() == 3 and parsed.has_pipe(first) and parsed.has_pipe(second)
}
