const letters = "abcdefghijklmnopqrstuvwxyzABCDEFGHIJKLMNOPQRSTUVWXYZ"
const digits = "0123456789"

// Of the first 256 characters, returns those that are accepted, in order.
fn accepted(is_accepted: fn(Char) -> Bool) -> List<Char> {
  List.filled_by(256, code => Char(u8(code))).filter(is_accepted)
}

test "a name has letters, digits and _ . / $ [ ], and doesn't begin with a digit" {
  expect not is_name("")
  expect accepted(c => is_name("{c}")) == "{letters}_./$[]".char_list().sorted()
  expect accepted(c => is_name("a{c}")) == "{letters}{digits}_./$[]".char_list().sorted()
  expect accepted(c => is_name("a{c}b")) == "{letters}{digits}_./$[]".char_list().sorted()
}

test "a name can have bit ranges, anywhere in it" {
  expect is_name(each("addr[3:0]", "[3:0]", "mem[2][15:00]", "a[7:4].b[0:31]c", "a[[1:0]]"))
}

test "a name has no other colon" {
  expect not is_name(each("addr[3:]", "addr[:0]", "a[:]", "top:addr", "a[3:0", "a3:0]", "a]3:0["))
  expect not is_name(each("a[3:2:1]", "a[3::0]", "a[n:0]", "a[3:0n]", "a[3:0]:", "a[1:0][1:]"))
}

// Crosses out each bit range from the left, and then looks for a colon.
fn plain_bare_colon(text: Str) -> Int? {
  pieces = text.split('[').list()
  var crossed_out = "{pieces[0]}"
  for piece in pieces[1..] {
    is_range = piece.cut(']') is (inside, some(_))
      and inside.split(':').list() is [high, low]
      and high.parse_digits(10) is not none
      and low.parse_digits(10) is not none
    crossed_out += if is_range { "[{piece.replace_first(":", "-")}" } else { "[{piece}" }
  }

  crossed_out.find(':')
}

test "every short word's colons are told apart as a plain version tells them" {
  var words: List<Text> = [""]
  for _ in 0..7 {
    words = words.flat_map(word => "[]:7a".char_list().map(c => "{word}{c}"))
    for word in words {
      colon = plain_bare_colon(word)
      expect (word, find_bare_colon(word)) == (word, colon)
      expect (word, is_name(word)) == (word, colon is none and not word.starts_with("7"))
    }
  }
}

test "a value has letters, digits and _ . - '" {
  expect not is_value("")
  expect accepted(c => is_value("{c}")) == "{letters}{digits}_.-'".char_list().sorted()
  expect accepted(c => is_value("0{c}0")) == "{letters}{digits}_.-'".char_list().sorted()
}
