// How an editor describes a part. These types are the API's format, and are saved as they are.
import json { Json }

// What people call a part or a build.
pub type Name = Text where 1 <= it.char_count() <= 100

// A word that editors make up, for a kind of part, a connector, a slot and so on. Labels are
// matched exactly, so there's only one way to spell each.
pub type Label = Text where is_label(it), "must be 1 to 40 of a-z, 0-9, '.', '_' and '-'"

fn is_label(text: Str) -> Bool {
  1 <= text.size <= 40 and text.bytes.all(byte => byte is 'a'..='z' | '0'..='9' | '.' | '_' | '-')
}

pub data Part { name: Name, kind: Label }

pub Part is Json { is_saved = true }
