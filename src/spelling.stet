// Decides which spellings of a recording's code, or of other text, count as the same.
import unicode

pub fn trim_invisible(text: Str) -> Str {
  unicode.trim_where(text, each => each.is_space() or unicode.is_default_ignorable(each))
}

// An ISRC is the same with or without its hyphens, and in either case. Any other code is the
// distributor's own, so it's only trimmed of what can't be seen.
pub fn canonical_recording(code: Str) -> Text {
  visible = trim_invisible(code)
  read_isrc(visible) else visible
}

// A single hyphen may follow the country, the registrant and the year, as in GB-AAA-26-00001.
fn read_isrc(code: Str) -> Text? {
  var compact = code.upper_ascii()
  for at in [2, 5, 7] {
    if compact.get(at) == '-' { compact = compact[..at] + compact[at + 1..] }
  }

  if is_isrc(compact.bytes) { compact } else { none }
}

fn is_isrc(code: [u8]) -> Bool {
  code.size == 12
    and code[..2].all(byte => byte.is_letter())
    and code[2..5].all(byte => byte.is_letter() or byte.is_digit())
    and code[5..].all(byte => byte.is_digit())
}
