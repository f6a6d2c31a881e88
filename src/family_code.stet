// The code that Mama gives her children, so that they can ask to join her family.

// Codes get read out over the phone, so these leave out 0, O, 1, I and L.
const alphabet = "23456789ABCDEFGHJKMNPQRSTUVWXYZ"
const length = 8

pub fn random() -> Text {
  var code = ""
  for _ in 0..length { code.push_char(Char(alphabet[Random.below(alphabet.size)])) }
  code
}

// Case, spaces and hyphens don't matter in a code that someone types.
pub fn tidy(typed: Str) -> Text { typed.trim().upper_ascii().replace(" ", "").replace("-", "") }

expect tidy(" k7qm-2x 9d\n") == "K7QM2X9D"
