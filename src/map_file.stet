// Reads a pipe map. It's strict, since a link that's misread could leave a job under pressure.
import ./names { is_name }
import ./network { Building, Network }

pub data BadMap { message: Text }

type Line { number: Int, words: List<Text> }

fn Line.error(self, problem: Str) -> BadMap { BadMap { message: "line {@number}: {problem}" } }

pub fn parse(contents: [u8]) -> Network {
  text = contents.utf8() else fail BadMap { message: "it isn't UTF-8 text" }
  lines = split_lines(text.trim_prefix("\u{feff}"))

  // Pipes come first, so that a line may name one that's declared further down.
  var network = Network.new(), buildings = Set<Text>()
  for line in lines.filter(declares_pipes) { add_pipes(edit network, line) }
  for line in lines {
    match line.words[0] {
      "source" | "pipe" => {}
      "valve" | "joint" => add_link(edit network, line)
      "building" | "protected" => add_building(edit network, edit buildings, line)
      else => fail line.error("expected source, pipe, valve, joint, building or protected")
    }
  }

  check_supply(network, lines)
  network
}

// Leaves out comments and blank lines.
fn split_lines(text: Str) -> List<Line> {
  var lines = List<Line>()
  for index, line_text in text.lines() {
    (content, comment) = line_text.cut('#')
    line = Line { number: index + 1, words: content.words().map(word => Text(word)) }
    if line_text.trim().chars.any(is_line_break) {
      fail line.error("it has a line break other than LF or CR LF")
    }

    if comment is some(note) and splits_a_word(content, note) {
      fail line.error("a name can't have a `#` in it, and a comment needs a space before it")
    }

    if not line.words.all(word => is_name(word)) {
      fail line.error("a name has a character that can't be printed")
    }

    if not line.words.is_empty() { lines.push(line) }
  }

  lines
}

// Some editors start a new line at these and some don't, so the map could be meant either way.
fn is_line_break(c: Char) -> Bool {
  c is '\r' | '\u{b}' | '\u{c}' | '\u{85}' | '\u{2028}' | '\u{2029}'
}

// Whether a `#` between these has no space on either side, as in main#2.
fn splits_a_word(before: Str, after: Str) -> Bool {
  before.bytes.last() is some(left)
    and after.bytes.first() is some(right)
    and not left.is_space()
    and not right.is_space()
}

fn declares_pipes(line: Line) -> Bool { line.words[0] is "source" | "pipe" }

fn add_pipes(edit network: Network, line: Line) {
  kind = line.words[0]
  if line.words.size < 2 { fail line.error("expected `{kind} NAME...`") }
  for pipe in line.words[1..] {
    if network.has_pipe(pipe) { fail line.error("pipe {pipe} is declared twice") }
    if kind == "source" { network.add_source(pipe) } else { network.add_pipe(pipe) }
  }
}

fn add_link(edit network: Network, line: Line) {
  match line.words {
    ["valve", name, a, b] => {
      if network.valves.has(name) { fail line.error("valve {name} is declared twice") }
      check_pipes(network, line, [a, b])
      network.connect(a, b, name)
    }
    ["joint", a, b] => {
      check_pipes(network, line, [a, b])
      network.connect(a, b, none)
    }
    else => fail line.error("expected `valve NAME PIPE PIPE` or `joint PIPE PIPE`")
  }
}

fn add_building(edit network: Network, edit seen: Set<Text>, line: Line) {
  [kind, name, _, ..] = line.words else fail line.error("expected `{line.words[0]} NAME PIPE...`")
  if not seen.add(name) { fail line.error("building {name} is declared twice") }
  feeds = line.words[2..]
  check_pipes(network, line, feeds)
  network.add_building(Building { name, feeds, is_protected: kind == "protected" })
}

fn check_pipes(network: Network, line: Line, pipes: [Text]) {
  var seen = Set<Text>()
  for pipe in pipes {
    if not network.has_pipe(pipe) { fail line.error("pipe {pipe} isn't declared") }
    if not seen.add(pipe) { fail line.error("pipe {pipe} is named twice") }
  }
}

// A pipe with no way to a source most likely has a link missing, and would look safe to cut.
fn check_supply(network: Network, lines: [Line]) {
  if network.sources.is_empty() { fail BadMap { message: "it has no source" } }

  supplied = network.spread(network.sources, Set())
  for line in lines.filter(declares_pipes) {
    if line.words[1..].first_where(pipe => not supplied.has(pipe)) is some(pipe) {
      fail line.error("pipe {pipe} isn't connected to any source")
    }
  }
}
