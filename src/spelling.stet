// Unicode can store an ā as one character, or as an a and then a macron. The committee's file is
// put into one of those forms before it's read, so that its names can be compared as they are.
import json
import unicode

// Returns some JSON with every string in Unicode's composed form, NFC. Each stays on its own line,
// and anything that's malformed is left for the reader to refuse.
pub fn composed(source: Str) -> Text {
  var done = "", at: Size = 0
  while source[at..].find('"') is some(offset) {
    start = at + offset
    end = end_of_string(source, start) else break
    done.add(source[at..start])
    done.add(composed_string(source[start..end]))
    at = end
  }

  done + source[at..]
}

// Returns the position after the quote that closes the one at `start`.
fn end_of_string(source: Str, start: Size) -> Size? {
  var at = start + 1
  while source.get(at) is some(byte) {
    if byte == '"' { return at + 1 }
    at += if byte == '\\' { 2 } else { 1 }
  }

  none
}

// The string is decoded first, since an accent may be written as an escape.
fn composed_string(quoted: Str) -> Text {
  text = json.decode_strict<Text>(quoted) catch _ { return quoted }
  normal = unicode.nfc(text)
  if normal == text { quoted } else { json.quote(normal) }
}

expect composed(`{"a\u0304": ["\\", "\"o\u0304"]}`) == `{"ā": ["\\", "\"ō"]}`
expect composed("\"\\n\u{303}\"") == "\"\\n\u{303}\""  // The n of an escape takes no accent.
expect composed(`["\x", "a\u0304\`) == `["\x", "a\u0304\`
expect composed(`"a\u0304\ud800"`) == `"a\u0304\ud800"`  // That's half of a character.
