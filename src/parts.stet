// How an editor describes a part. These types are the API's format, and are saved as they are.
import json { Json }

// What people call a part, a build, a checklist or an account.
pub type Name = Text where 1 <= it.char_count() <= 100

// A word that editors make up, for a kind of part, a connector, a slot and so on. Labels are
// matched exactly, so there's only one way to spell each.
pub type Label = Text where is_label(it), "must be 1 to 40 of a-z, 0-9, '.', '_' and '-'"

fn is_label(text: Str) -> Bool {
  1 <= text.size <= 40 and text.bytes.all(byte => byte is 'a'..='z' | '0'..='9' | '.' | '_' | '-')
}

// Anything that serves one plug: a socket, a bay, a header or the free end of a cable.
pub data Slot {
  name: Label,
  accepts: Connectors,
  // The same part's slots that can't be in use while this one is.
  disables: List<Label> = [],
}

// A part's need for a slot or a cable of another part.
pub data Plug { name: Label, connector: Label }

pub type Connectors = List<Label> where 1 <= it.size <= 16
pub type Slots = List<Slot> where it.size <= 64
pub type Plugs = List<Plug> where it.size <= 16
pub type Amount = Int where 0 <= it <= 1_000_000_000
pub type Amounts = Map<Label, Amount> where it.size <= 16

pub data Part {
  name: Name,
  kind: Label,
  slots: Slots = [],
  plugs: Plugs = [],

  // Resources that the whole build shares, such as watts.
  provides: Amounts = Map(),
  consumes: Amounts = Map(),

  // Clearances. For a card's length, a case allows 330, a radiator narrows that by 55, and a card
  // measures 300.
  allows: Amounts = Map(),
  narrows: Amounts = Map(),
  measures: Amounts = Map(),
}
  where are_distinct(slots.map(slot => slot.name)), "has two slots with the same name",
    are_distinct(plugs.map(plug => plug.name)), "has two plugs with the same name",
    disable_only_each_other(slots), "has a slot that disables itself, or one that isn't there"

pub Part is Json { is_saved = true }

fn are_distinct(names: [Label]) -> Bool {
  claim result == names.all_distinct(name => name)

  Set.of(names).size == names.size
}

fn disable_only_each_other(slots: [Slot]) -> Bool {
  names = Set.of(slots.map(slot => slot.name))
  slots.all(slot => slot.disables.all(other => other != slot.name and names.has(other)))
}
