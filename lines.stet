// Keeps a sentence on one line, whatever names are in it.

// The characters of a text that could end a line, or move a terminal's cursor.
pub spec fn controls(text: [u8]) -> [Int] {
  utf8_chars(text).filter(n => n <= 0x1f or 0x7f <= n <= 0x9f or n == 0x2028 or n == 0x2029)
}

pub spec fn is_one_line(text: [u8]) -> Bool { controls(text).is_empty() }

// Whether a text has this many lines, with a line feed between each and the next.
pub spec fn has_lines(text: [u8], count: Int) -> Bool {
  controls(text).size == count - 1 and every control in controls(text) { control == '\n' }
}
