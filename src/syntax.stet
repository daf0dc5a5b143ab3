// What traces and properties have in common: names, values, comments and how a mistake is reported.

// Something that's wrong with the input. The line is none if no one line is at fault.
pub data Mistake { message: Text, line_number: Int? = none }

const max_quoted_chars = 200

// The mistake of finding this word in place of what was expected. A long word is cut, since it may
// be a whole file.
pub fn unexpected(expected: Str, word: Str) -> Mistake {
  start = word.first_chars(max_quoted_chars)
  dots = if start.size < word.size { "..." } else { "" }
  Mistake { message: "expected {expected}, but found \"{start}{dots}\"" }
}

const digit_bytes = ascii_set_where(c => c is '0'..='9')

const name_bytes = ascii_set_where(
  c => c is 'a'..='z' | 'A'..='Z' | '0'..='9' | '_' | '.' | '/' | '$' | '[' | ']' | ':'
)

const value_bytes =
  ascii_set_where(c => c is 'a'..='z' | 'A'..='Z' | '0'..='9' | '_' | '.' | '-' | '\'')

// There's at least one byte from `start` up to, but not including, `end`, and they're all digits.
spec fn is_number(text: [u8], start: Int, end: Int) -> Bool {
  0 <= start < end <= text.size and every i in start..end { '0' <= text[i] <= '9' }
}

// There's a colon at this position, and it isn't part of a bit range such as `[3:0]`.
pub spec fn is_bare_colon(text: [u8], at: Int) -> Bool {
  0 <= at < text.size
    and text[at] == ':'
    and not ((any open in 0..at { text[open] == '[' and is_number(text, open + 1, at) })
      and (any close in at..text.size { text[close] == ']' and is_number(text, at + 1, close) }))
}

fn is_in_bit_range(text: [u8], colon: Int) -> Bool {
  require 0 <= colon < text.size and text[colon] == ':'
  claim result == not is_bare_colon(text, colon)

  open = text[..colon].find_last_where(c => not c.is_digit()) else return false
  close = text.skip(colon + 1, digit_bytes)
  open + 1 < colon and colon + 1 < close and text[open] == '[' and text.get(close) == ']'
}

// Returns the position of the first colon that's outside a bit range.
pub fn find_bare_colon(text: [u8]) -> Int? {
  claim if result is some(first) { is_bare_colon(text, first) }
  claim every at in 0..(result else text.size) { not is_bare_colon(text, at) }

  for at, byte in text {
    if byte == ':' and not is_in_bit_range(text, at) { return at }
  }

  none
}

// A name can't begin with a digit, so that a line of runs that has lost its name is noticed.
pub fn is_name(word: Str) -> Bool {
  word.get(0) is some(first)
    and not first.is_digit()
    and word.skip(0, name_bytes) == word.size
    and find_bare_colon(word) is none
}

pub fn is_value(word: Str) -> Bool {
  not word.is_empty() and word.skip(0, value_bytes) == word.size
}

// Passes on each line that isn't blank, without its comment, and adds its number to any mistake.
pub fn each_line(text: Str, read_line: fn(Str) fails Mistake) {
  for index, line in text.trim_prefix("\u{feff}").lines() {
    // An editor may show this as two lines, but a comment in the first would swallow the second.
    if line.trim().has('\r') {
      fail Mistake { message: "a line must end with LF or CR LF, not CR", line_number: index + 1 }
    }

    (content, _) = line.cut('#')
    if content.is_blank() { continue }
    read_line(content) catch e { fail Mistake { message: e.message, line_number: index + 1 } }
  }
}
