// Keeps a sentence on one line, whatever names are in it.

part proofs/lines

// Writes a code in place of each control character. A sentence's own words have none, so only its
// names change, and passing the whole of it leaves no name to be forgotten.
internal fn one_line(take sentence: Text) -> Text {
  claim is_one_line(result)

  // Nearly every sentence stops here. `count` tests many bytes at once, where `any` doesn't.
  if sentence.bytes.count(may_start_control) == 0 {
    proof plain_bytes_are_one_line(sentence)
    return sentence
  }

  var line = ""
  for char in sentence.chars {
    // Neither a code nor any other character adds a control character.
    invariant is_one_line(line)

    if is_control(char) {
      line.add(code_for(char))
    } else {
      proof utf8_push(line, Int(char))
      line.push_char(char)
    }
  }

  line
}

// The line and paragraph separators count as control characters here.
fn is_control(char: Char) -> Bool {
  char is '\u{0}'..='\u{1f}' | '\u{7f}'..='\u{9f}' | '\u{2028}' | '\u{2029}'
}

// In UTF-8, those above U+007F begin with 0xc2 or 0xe2.
fn may_start_control(byte: u8) -> Bool { byte is 0..=0x1f | 0x7f | 0xc2 | 0xe2 }

fn code_for(char: Char) -> Text {
  claim is_one_line(result) by { plain_bytes_are_one_line(result) }

  match char {
    '\n' => `\n`
    '\r' => `\r`
    '\t' => `\t`
    else => "\\u\{{Int(char).hex(1)}}"
  }
}

// The characters of a text that could end a line, or move a terminal's cursor.
pub spec fn controls(text: [u8]) -> [Int] {
  utf8_chars(text).filter(n => n <= 0x1f or 0x7f <= n <= 0x9f or n == 0x2028 or n == 0x2029)
}

pub spec fn is_one_line(text: [u8]) -> Bool { controls(text).is_empty() }

// Whether a text has this many lines, with a line feed between each and the next.
pub spec fn has_lines(text: [u8], count: Int) -> Bool {
  controls(text).size == count - 1 and every control in controls(text) { control == '\n' }
}
