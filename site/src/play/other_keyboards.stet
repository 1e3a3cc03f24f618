// Lets the game be played on a keyboard that doesn't type the characters that it's played with.

// A key that types none of those stands for the one in its place on a US keyboard.
pub fn as_understood(key: KeyEvent) -> KeyEvent {
  // Combinations, and keys that type a letter from A to Z, a digit, a comma, a period or a question
  // mark, are left alone. No key changes in anything but what it types.
  claim if key.ctrl or key.alt or key.meta { identical(result, key) }
  claim if key.key.size == 1 and key.key[0] is 'a'..='z' | 'A'..='Z' | '0'..='9' | ',' | '.' | '?' {
    identical(result, key)
  }

  claim identical(result, KeyEvent { ..key, key: result.key })

  if key.ctrl or key.alt or key.meta or speaks_for_itself(key.key) { return key }
  KeyEvent { ..key, key: typed_in_the_us(key.code, key.shift) else key.key }
}

// This includes a key that types nothing, whose name is a word such as "ArrowUp", "F2" or "Dead".
// Length wouldn't tell those apart, since one Arabic key types two letters.
fn speaks_for_itself(name: Str) -> Bool {
  name.bytes.all(byte => byte is 'a'..='z' | 'A'..='Z' | '0'..='9' | ',' | '.' | '?')
}

// This is none unless it's a character that speaks for itself, since the game uses no others.
fn typed_in_the_us(place: Str, with_shift: Bool) -> Text? {
  if place.strip_prefix("Key") is some(letter) {
    return if with_shift { letter } else { letter.lower_ascii() }
  }

  match (place, with_shift) {
    ("Slash", true) => "?"
    (_, true) => none
    ("Comma", _) => ","
    ("Period" | "NumpadDecimal", _) => "."
    else => {
      digit = try (place.strip_prefix("Digit") else place.strip_prefix("Numpad"))
      if digit.size == 1 { digit } else { none }
    }
  }
}
