// What a move may be called, and how its name is written in a list.
import json
import unicode

pub type Name = Text where is_name(it), "must be printable text, with no space at either end"

fn is_name(text: Str) -> Bool {
  not text.is_empty()
    and unicode.trim(text) == text
    and not text.chars.any(c => c.is_unsafe_to_print())
}

// Lists have commas between names, so a name that could be misread there goes in quotes.
pub fn listed(name: Str) -> Text {
  // The claims on the closing lists call this, so a slip here would change them too.
  claim result == name or result == json.quote(name)

  if name.has(',') or name.has('"') { json.quote(name) } else { name }
}
