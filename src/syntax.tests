const letters = "abcdefghijklmnopqrstuvwxyzABCDEFGHIJKLMNOPQRSTUVWXYZ"
const digits = "0123456789"

// Of the first 256 characters, returns those that are accepted, in order.
fn accepted(is_accepted: fn(Char) -> Bool) -> List<Char> {
  List.filled_by(256, code => Char(u8(code))).filter(is_accepted)
}

test "a name has letters, digits and _ . / $ [ ], and doesn't begin with a digit" {
  expect not is_name("")
  expect accepted(c => is_name("{c}")) == "{letters}_./$[]".char_list().sorted()
  expect accepted(c => is_name("a{c}")) == "{letters}{digits}_./$[]".char_list().sorted()
  expect accepted(c => is_name("a{c}b")) == "{letters}{digits}_./$[]".char_list().sorted()
}

test "a value has letters, digits and _ . - '" {
  expect not is_value("")
  expect accepted(c => is_value("{c}")) == "{letters}{digits}_.-'".char_list().sorted()
  expect accepted(c => is_value("0{c}0")) == "{letters}{digits}_.-'".char_list().sorted()
}
