// An assignment's file with its lines as they were, so that only placed tenants' lines change.
import ./assignments { Assignment }
import ./inventories { Inventory }
import ./placements { Placement }
import ./words { Line }

pub const byte_order_mark = "\u{feff}"

// What's kept of a line, with the position of its tenant if it has one.
data Entry { text: Text, comment: Text, position: Size? }

pub type Document {
  pub readonly assignment: Assignment,
  has_byte_order_mark: Bool,
  entries: List<Entry> = [],
}

pub fn Document.new(fleet: Inventory, has_byte_order_mark: Bool) -> Document {
  Document { assignment: Assignment.new(fleet), has_byte_order_mark }
}

pub fn Document.add_line(edit self, line: Line) {
  next = @assignment.tenants.size
  @assignment.add_line(line)
  position = if @assignment.tenants.size > next { next } else { none }
  @entries.push(Entry { text: line.text, comment: line.comment, position })
}

pub fn Document.rewritten(self, placement: Placement) -> List<u8> {
  var output = List<u8>()
  if @has_byte_order_mark { output.extend(byte_order_mark) }
  for entry in @entries {
    if entry.position is some(position) and placement.fates[position] != :kept {
      output.extend(@words_for(placement, position).join(" "))
      if not entry.comment.is_empty() { output.extend(" {entry.comment}") }
    } else {
      output.extend(entry.text)
    }

    output.push('\n')
  }

  output
}

// The tenant's name, and then its servers in the fleet's order.
fn Document.words_for(self, placement: Placement, position: Size) -> List<Text> {
  tenant = placement.tenants[position]
  names = tenant.servers.map(server => placement.inventory.server_names[server])
  fleet = @assignment.known()
  [tenant.name] + names.sorted_by(name => fleet.number_of(name) else panic("it's in the fleet"))
}
