// Finds a name that's written in two ways, which could hide a dangerous pair.
import unicode
import ./assignments { Assignment }
import ./inventories { Inventory }

// Two names that probably mean one server, zone or tenant.
pub data Ambiguity { kind: Text, first: Text, second: Text }

pub fn Ambiguity.message(self) -> Text {
  if unicode.nfc(@first) == unicode.nfc(@second) {
    return "the {@kind} {@second} is written in two ways that look the same"
  }

  "the {@kind} {@second} is also written as {@first}"
}

// A zone is only part of a word, so this also names the first word that has it.
pub fn Ambiguity.fleet_message(self, fleet: Inventory) -> Text {
  match fleet.server_names.first_where(name => name.starts_with("{@second}/")) {
    some(word) => "at {word}, {@message()}"
    none => @message()
  }
}

pub spec fn servers_are_unambiguous(inventory: Inventory) -> Bool {
  inventory.server_names.all_distinct(name => bare_name(name))
    and inventory.zones.all_distinct(name => bare_name(name))
}

pub spec fn is_unambiguous(assignment: Assignment) -> Bool {
  servers_are_unambiguous(assignment.inventory)
    and assignment.tenants.all_distinct(tenant => bare_name(tenant.name))
}

pub fn in_inventory(inventory: Inventory) -> Ambiguity? {
  claim (result is none) == servers_are_unambiguous(inventory)

  ambiguity_among("server", inventory.server_names) else ambiguity_among("zone", inventory.zones)
}

pub fn in_assignment(assignment: Assignment) -> Ambiguity? {
  claim (result is none) == is_unambiguous(assignment)

  in_inventory(assignment.inventory)
    else ambiguity_among("tenant", assignment.tenants.map(tenant => tenant.name))
}

fn ambiguity_among(kind: Str, names: [Text]) -> Ambiguity? {
  claim (result is none) == names.all_distinct(name => bare_name(name))

  var seen = Map<Text, Size>()
  for at, name in names {
    invariant every key, _ in seen {
      any earlier in 0..at { bare_name(names[earlier]) == key }
    }

    bare = bare_name(name)
    if seen.get(bare) is some(first) {
      return Ambiguity { kind, first: names[first], second: name }
    }

    seen[bare] = at
  }

  none
}

// What's left of a name without the choice of encoding, as an é is one character or two, and
// without the punctuation that sticks to an item of a list.
fn bare_name(name: Str) -> Text { unicode.trim_where(unicode.nfc(name), is_list_punctuation) }

fn is_list_punctuation(c: Char) -> Bool {
  match unicode.category(c) {
    :open_punctuation | :close_punctuation | :initial_punctuation | :final_punctuation => true
    else => c is '"' | '\'' | '`' | '\\' | '<' | '>' | '.' | ':' | ';' | '|'
  }
}
