// What traces and properties have in common: names, values, comments and how a mistake is reported.

// Something that's wrong with the input. The line is none if no one line is at fault.
pub data Mistake { message: Text, line_number: Int? = none }

const name_bytes =
  ascii_set_where(c => c is 'a'..='z' | 'A'..='Z' | '0'..='9' | '_' | '.' | '/' | '$' | '[' | ']')

const value_bytes =
  ascii_set_where(c => c is 'a'..='z' | 'A'..='Z' | '0'..='9' | '_' | '.' | '-' | '\'')

// A name can't begin with a digit, so that a line of runs that has lost its name is noticed.
pub fn is_name(word: Str) -> Bool {
  word.get(0) is some(first) and not first.is_digit() and word.skip(0, name_bytes) == word.size
}

pub fn is_value(word: Str) -> Bool {
  not word.is_empty() and word.skip(0, value_bytes) == word.size
}

// Passes on each line that isn't blank, without its comment, and adds its number to any mistake.
pub fn each_line(text: Str, read_line: fn(Str) fails Mistake) {
  for index, line in text.trim_prefix("\u{feff}").lines() {
    // An editor may show this as two lines, but a comment in the first would swallow the second.
    if line.trim().has('\r') {
      fail Mistake { message: "a line must end with LF or CR LF, not CR", line_number: index + 1 }
    }

    (content, _) = line.cut('#')
    if content.is_blank() { continue }
    read_line(content) catch e { fail Mistake { message: e.message, line_number: index + 1 } }
  }
}
