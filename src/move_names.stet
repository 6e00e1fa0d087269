// What a move may be called, when two names are the same, and how one is written in a list.
import json
import unicode

pub type Name = Text where is_name(it), "must be printable text, with no space at either end"

fn is_name(text: Str) -> Bool {
  seen = appearance(text)
  not seen.is_empty() and seen.trim() == seen and not text.chars.any(c => c.is_unsafe_to_print())
}

// The name has only ASCII letters and digits.
pub spec fn is_plain(name: [u8]) -> Bool {
  every byte in name { byte is 'a'..='z' | 'A'..='Z' | '0'..='9' }
}

// Two names are the same if they have the same appearance. `unicode.name_key` won't do, since it
// ignores case, and "b" (back) and "B" (a button) are different moves.
pub fn appearance(name: Str) -> Text {
  // The claims on reading and finding moves call this, so a slip here would change them too.
  claim if is_plain(name) { result == name }

  var visible = ""
  for c in name.chars {
    invariant if is_plain(name) { visible + _rest == name }

    if not unicode.is_default_ignorable(c) {
      visible.push_char(if c.is_space() { ' ' } else { c })
    }
  }

  unicode.nfc(visible)
}

// Lists have commas between names, so a name that could be misread there goes in quotes.
pub fn listed(name: Str) -> Text {
  // The claims on the closing lists call this, so a slip here would change them too.
  claim result == name or result == json.quote(name)
  claim if is_plain(name) { result == name }

  if name.has(',') or name.has('"') { json.quote(name) } else { name }
}

// A lone "-" says that no reply punishes, so a move that looks like one is quoted there too.
pub fn listed_as_reply(name: Str) -> Text {
  claim if is_plain(name) { result == name }

  if is_dash(appearance(name)) { json.quote(name) } else { listed(name) }
}

// The ASCII hyphen, Unicode's hyphens and dashes, and the minus sign.
fn is_dash(text: Str) -> Bool {
  text is "-" | "\u{2010}" | "\u{2011}" | "\u{2012}" | "\u{2013}" | "\u{2014}" | "\u{2015}"
    | "\u{2212}"
}
