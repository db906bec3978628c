// Says how deeply a line is quoted. Only claims use this module.

// Whether a line starts with a >, after at most three spaces.
pub spec fn has_quote_mark(line: [u8]) -> Bool {
  line.starts_with(">")
    or line.starts_with(" >")
    or line.starts_with("  >")
    or line.starts_with("   >")
}

// How many quote marks a line starts with.
pub spec fn mark_count(line: [u8]) -> Int {
  claim result >= 0 and (result > 0) == has_quote_mark(line)
  decreases line.size

  if has_quote_mark(line) { 1 + mark_count(after_mark(line)) } else { 0 }
}

pub spec fn without_marks(line: [u8]) -> [u8] {
  decreases line.size

  if has_quote_mark(line) { without_marks(after_mark(line)) } else { line }
}

// What follows a line's first quote mark, and the space after that.
pub spec fn after_mark(line: [u8]) -> [u8] {
  mark = line.find('>') else return []
  line[if line.get(mark + 1) == ' ' { mark + 2 } else { mark + 1 }..]
}

// Whether the line from `start` to `end` finishes a "wrote:" line that's wrapped inside an address:
// it ends in a colon, and the line right above it ends in an address whose bracket is still open.
pub spec fn finishes_address(text: [u8], start: Int, end: Int) -> Bool {
  0 < start <= end <= text.size and has_final_colon(text[start..end]) and any open in 0..start - 1 {
    text[open] == '<' and is_bare_address(text[open + 1..start - 1])
  }
}

pub spec fn has_final_colon(line: [u8]) -> Bool {
  line.trim_end().ends_with(":") or line.trim_end().ends_with("：")
}

pub spec fn is_bare_address(text: [u8]) -> Bool {
  text.has('@')
    and not text.has('<')
    and not text.has('>')
    and not text.has('\n')
    and text.words().count() == 1
}
