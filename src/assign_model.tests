// A slow, plain model of assigning, from the names in a file to all that's printed. It tries every
// subset, and calls none of the program's code.
import server/scenarios { CommandResult }
import ./audit_model { Server }

// `text` is the whole line without its ending, and `comment` is empty or begins with a space.
pub data Entry { name: Text, servers: List<Server>, text: Text, comment: Text }

pub data Job {
  entries: List<Entry>,
  fleet: List<Server>,
  size: Int,
  need: Int,
  may_move: Bool,
  drained: List<Server> = [],
}

fn Job.first_drained(self, entry: Entry) -> Server? {
  entry.servers.first_where(server => @drained.has(server))
}

fn Job.is_safe(self, servers: [Server], others: [List<Server>]) -> Bool {
  servers.size >= @need
    and @fleet.all(real => servers.any(server => server.zone == real.zone))
    and others.all(
      other => servers.count(server => not other.has(server)) >= @need
        and other.count(server => not servers.has(server)) >= @need
    )
}

// Each subset that the tenant may be given, with its servers in the fleet's order.
fn Job.choices(self, entry: Entry, others: [List<Server>]) -> List<List<Server>> {
  var subsets: List<List<Server>> = [[]]
  for server in @fleet {
    if not @drained.has(server) { subsets += subsets.map(subset => subset + [server]) }
  }

  safe = subsets.filter(subset => subset.size == @size and @is_safe(subset, others))
  most = safe.map(subset => subset.count(server => entry.servers.has(server))).max()
  safe.filter(subset => subset.count(server => entry.servers.has(server)) == most)
}

// Says whether some draws would give this result. The size has to be one that isn't refused.
pub fn Job.allows(self, run: CommandResult) -> Bool {
  var staying = List<List<Server>>(), moving = List<Int>(), new = List<Int>()
  for at, entry in @entries {
    if entry.servers.is_empty() {
      new.push(at)
    } else if @first_drained(entry) is none and @is_safe(entry.servers, staying) {
      staying.push(entry.servers)
    } else {
      moving.push(at)
    }
  }

  if not @may_move and moving.first() is some(first) {
    name = @entries[first].name
    if @first_drained(@entries[first]) is some(server) {
      return run == stuck("{name} has to move off {server.word}, and only --mend allows that")
    }

    return run == stuck("{name} has to move, and only --mend allows that. An audit shows why")
  }

  counts = "Kept {staying.size}, moved {moving.size}, added {new.size}.\n"
  @allows_rest(run, moving + new, staying, @entries.map(entry => entry.text + "\n"), counts)
}

fn Job.allows_rest(
  self,
  run: CommandResult,
  waiting: [Int],
  others: [List<Server>],
  lines: [Text],
  counts: Str,
) -> Bool {
  at = waiting.first() else return run == CommandResult { stdout: lines.join(""), stderr: counts }
  entry = @entries[at]
  choices = @choices(entry, others)
  if choices.is_empty() { return run == stuck("there's no room for {entry.name}") }

  choices.any(servers => {
    var changed = copy lines
    words = servers.map(server => "{server.word}")
    changed[at] = "{entry.name} {words.join(" ")}{entry.comment}\n"
    (run.exit_code != 0 or run.stdout.contains(changed[at]))
      and @allows_rest(run, waiting[1..], others + [servers], changed, counts)
  })
}

fn stuck(message: Str) -> CommandResult {
  CommandResult { exit_code: 1, stderr: "overlap: {message}\n" }
}
