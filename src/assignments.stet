// Reads an existing assignment, which has a line such as `acme east/1 west/3` for each tenant.
//
// A server that's spelled in two ways would hide a dangerous pair, so anything odd is refused.
import unicode

// Servers are numbered in the order that they first appear, and so are zones.
pub data Tenant { name: Text, servers: List<Size> }

pub type Assignment {
  pub readonly tenants: List<Tenant> = [],
  pub readonly zones: List<Text> = [],
  pub readonly zone_of_server: List<Size> = [],
  tenant_names: Set<Text> = Set(),
  server_numbers: Map<Text, Size> = Map(),
}

pub type BadLine =
  | not_text
  | no_name(Text)
  | bad_server(Text)
  | repeated_server(Text)
  | repeated_tenant(Text)

pub fn BadLine.message(self) -> Text {
  match self {
    :not_text => "it isn't printable UTF-8 text"
    :no_name(word) => "expected a tenant's name, with no slash, but found {word}"
    :bad_server(word) => "expected a server as ZONE/NAME, but found {word}"
    :repeated_server(word) => "the server {word} is listed twice"
    :repeated_tenant(word) => "the tenant {word} already has a line"
  }
}

const separators = ascii_set(" \t,")

// A Braille cell with no dots counts as a symbol, but looks like a space.
const blank_braille: Char = '\u{2800}'

fn is_visible(c: Char) -> Bool {
  if Int(c) < 128 { return c is '!'..='~' }
  unicode.is_printable(c) and not unicode.is_default_ignorable(c) and c != blank_braille
}

pub fn Assignment.new() -> Assignment { Assignment {} }

pub fn Assignment.add_line(edit self, line: [u8]) {
  text = line.utf8() else fail BadLine.not_text
  var words = text.split_in(separators).filter(word => not word.is_empty())
  if words.find_where(word => word.starts_with("#")) is some(comment) { words.truncate(comment) }
  if words.any(word => not word.chars.all(is_visible)) { fail BadLine.not_text }

  name = words.first() else return
  if name.has('/') { fail BadLine.no_name(name) }
  if @tenant_names.has(name) { fail BadLine.repeated_tenant(name) }

  var servers = List<Size>()
  for word in words[1..] {
    server = @number_server(word)
    if servers.has(server) { fail BadLine.repeated_server(word) }
    servers.push(server)
  }

  @tenant_names.add(name)
  @tenants.push(Tenant { name, servers })
}

fn Assignment.number_server(edit self, word: Str) -> Size {
  if @server_numbers.get(word) is some(server) { return server }
  (zone, some(name)) = word.cut('/') else fail BadLine.bad_server(word)
  if zone.is_empty() or name.is_empty() or name.has('/') { fail BadLine.bad_server(word) }

  zone_number = @zones.find_where(known => known == zone) else @zones.size
  if zone_number == @zones.size { @zones.push(zone) }
  server = @zone_of_server.size
  @zone_of_server.push(zone_number)
  @server_numbers[word] = server
  server
}
