// An assignment's file with its lines as they were, so that only placed tenants' lines change.
import ./assignments { Assignment, Inventory, comment_on }
import ./placements { Placement }

pub const byte_order_mark = "\u{feff}"

data Line { text: List<u8>, position: Size? }  // the position of its tenant, if it has one

pub type Document {
  pub readonly assignment: Assignment,
  pub is_marked: Bool = false,  // whether it begins with a byte-order mark
  lines: List<Line> = [],
}

pub fn Document.new(fleet: Inventory) -> Document { Document { assignment: Assignment.new(fleet) } }

pub fn Document.add_line(edit self, text: [u8]) {
  next = @assignment.tenants.size
  @assignment.add_line(text)
  @lines.push(Line { text, position: if @assignment.tenants.size > next { next } else { none } })
}

pub fn Document.rewritten(self, placement: Placement) -> List<u8> {
  var output = List<u8>()
  if @is_marked { output.extend(byte_order_mark) }
  for line in @lines {
    if line.position is some(position) and placement.fates[position] != :kept {
      output.extend(@words_for(placement, position).join(" "))
      if comment_on(line.text) is some(comment) { output.extend(concat([" ", comment])) }
    } else {
      output.extend(line.text)
    }

    output.push('\n')
  }

  output
}

// The tenant's name, and then its servers in the fleet's order.
fn Document.words_for(self, placement: Placement, position: Size) -> List<Text> {
  tenant = placement.tenants[position]
  names = tenant.servers.map(server => placement.inventory.server_names[server])
  fleet = @assignment.known()
  [tenant.name] + names.sorted_by(name => fleet.number_of(name) else panic("it's in the fleet"))
}
