// Why a text that's made of plain bytes, or of other lines, is one line.
part of lines

proof fn plain_bytes_are_one_line(text: [u8]) {
  require every byte in text { not may_start_control(byte) }
  decreases text.size
  claim is_one_line(text)

  if text.size > 0 and utf8_whole(text, 0) { plain_bytes_are_one_line(text[utf8_width(text[0])..]) }
}

internal proof fn joins_into_one_line(parts: [Text], separator: Str) {
  require is_one_line(separator) and every each in parts { is_one_line(each) }
  claim is_utf8(parts.join(separator)) and is_one_line(parts.join(separator))

  if parts.size > 1 { joins_into_one_line(parts[..parts.size - 1], separator) }
}
