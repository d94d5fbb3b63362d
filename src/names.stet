// The names of pipes, valves, buildings, jobs and crews.

// Names are printed in the crews' lists, so one mustn't be able to start a line or hide text.
pub fn is_name(word: Str) -> Bool {
  not word.is_empty() and not word.chars.any(c => c.is_space() or c.is_unsafe_to_print())
}

pub type Name = Text where is_name(it), "must be one word of printable characters"

expect is_name("V-12") and is_name("Hörsaal")
expect not is_name(each("", "a b", "a\nb", "a\u{1b}[2J"))
