// The command `overlap`. This module reads the arguments and prints, and no other uses a port.
import big { Nat }
import cli
import io
import system
import ./ambiguities { is_unambiguous, servers_are_unambiguous }
import ./arguments
import ./assignments { Assignment }
import ./audit_report
import ./audits { fits_fleet, is_safe, safe_means_fit }
import ./documents { Document, byte_order_mark }
import ./inventories { Inventory }
import ./numbers { Positive }
import ./placements { Request, Stuck, passes_audit }
import ./plan_report
import ./plans
import ./risks { Noisy, Scenario }
import ./words { BadWord, Line }

// Sizes tenants' random server subsets, so that one tenant's overload rarely takes down another.
type Command =
  | plan(PlanOptions)  // compare subset sizes, and recommend one
  // check an assignment, with lines like: acme east/1 west/3
  | audit(file: cli.FileOrDash, AuditOptions)
  // print an assignment with safe servers for each tenant that has none
  | assign(file: cli.FileOrDash, AssignOptions)

data PlanOptions {
  zones: Text,     // servers in each zone, such as 4,4,4
  sizes: Text,     // candidate subset sizes, such as 3-6,9
  need: Positive,  // working servers that a tenant needs
  noisy: Noisy,    // tenants that may overload at once
  // tenants in all, to see how many neighbors a given one takes down on average
  tenants: Positive?,
}

data AuditOptions {
  need: Positive,          // working servers that a tenant needs
  fleet: cli.FileOrDash?,  // a file that lists the real servers, like: east/1 east/2 west/1
}

data AssignOptions {
  fleet: cli.FileOrDash,  // a file that lists the real servers, like: east/1 east/2 west/1
  size: Positive,         // servers for each tenant that's placed
  need: Positive,         // working servers that a tenant needs
  seed: Nat?,             // a whole number that decides the draws, and is 0 if left out
  mend: Bool,             // move the tenants that can't stay where they are
  drain: Text?,           // servers to leave empty in this run, such as east/3,west/1
}

Command is cli.Cli
AssignOptions is cli.Cli { seed as "--seed N", drain as "--drain LIST" }
AuditOptions is cli.Cli
PlanOptions is cli.Cli { zones as "--zones LIST", sizes as "--sizes LIST" }

type BadInput { message: Text }

const exit_findings: u8 = 1
const exit_bad_input: u8 = 2
const exit_lost_output: u8 = 3

fn run_plan(options: PlanOptions) -> u8 {
  topology = arguments.parse_zones(options.zones) else fail BadInput {
    message: "--zones has to give each zone's number of servers, such as 4,4,4",
  }

  ranges = arguments.parse_sizes(options.sizes)
    else fail BadInput { message: "--sizes has to give sizes or rising ranges, such as 3-6,9" }
  scenario = Scenario { topology, need: options.need, noisy: options.noisy }
  if scenario.need > topology.servers {
    fail BadInput { message: "--need is above the fleet's number of servers, {topology.servers}" }
  }

  if options.tenants is some(tenants) and tenants <= scenario.noisy {
    fail BadInput { message: "--tenants has to be above --noisy, or nobody is a bystander" }
  }

  plan = plans.make_plan(scenario, ranges)
    else fail BadInput { message: "no candidate fits. {plan_report.size_limits(scenario)}" }
  io.write_stdout(plan_report.report(scenario, ranges, plan, options.tenants))
  0
}

// A file that's open for reading. Its lines come without the byte-order mark, if it has one.
type Input { reader: io.Reader, has_byte_order_mark: Bool }

// Opens standard input if there's no path.
fn Input.open(path: Path?) -> Input {
  {
    var reader = io.reader_or_stdin(path)
    _ = reader.fill(byte_order_mark.size)
    has_byte_order_mark = reader.buffered().starts_with(byte_order_mark)
    Input { reader, has_byte_order_mark }
  } catch e {
    fail BadInput { message: "{e}" }
  }
}

fn Input.each_line(take self, add_line: fn(Line) fails BadWord) {
  var line_number = 0
  @reader.each_line(bytes => {
    line_number += 1
    add_line(Line.of(bytes))
  }) catch failure {
    message = match failure {
      BadWord(bad) => "line {line_number}: {bad.message()}"
      io.Error(e) => "{e}"
    }

    fail BadInput { message }
  }
}

fn read_fleet(path: Path?) -> Inventory {
  claim if succeeds {
    not result.server_names.is_empty() and servers_are_unambiguous(result)
  }

  var fleet = Inventory.new()
  Input.open(path).each_line(line => fleet.add_line(line)) catch bad { fail bad_fleet(bad.message) }

  if fleet.server_names.is_empty() { fail bad_fleet("it has no servers in it") }
  if ambiguities.in_inventory(fleet) is some(ambiguity) {
    fail bad_fleet(ambiguity.fleet_message(fleet))
  }

  fleet
}

fn bad_fleet(message: Str) -> BadInput { BadInput { message: "the fleet's file: {message}" } }

fn read_assignment(path: Path?, fleet: Inventory?) -> Assignment {
  claim if succeeds {
    not result.inventory.server_names.is_empty() and is_unambiguous(result)
  }

  claim if succeeds { identical(result.fleet, fleet) }

  var assignment = Assignment.new(fleet)
  Input.open(path).each_line(line => assignment.add_line(line))
  check_assignment(assignment, required: :servers)
  assignment
}

// Reads an assignment for `assign`, which needs the lines too, to write them back.
fn read_document(path: Path?, fleet: Inventory) -> Document {
  claim if succeeds { identical(result.assignment.fleet, some(fleet)) }

  input = Input.open(path)
  var document = Document.new(fleet, input.has_byte_order_mark)
  input.each_line(line => document.add_line(line))
  check_assignment(document.assignment, required: :tenants)
  document
}

// What an assignment has to have, which is the one rule for it that differs between the commands.
type Required =
  | servers  // for `audit`, since an export that failed shouldn't pass
  | tenants  // for `assign`, where all of them may be new, and so have no servers

fn check_assignment(assignment: Assignment, required: Required) {
  is_missing = match required {
    :servers => assignment.inventory.server_names.is_empty()
    :tenants => assignment.tenants.is_empty()
  }

  if is_missing {
    fail BadInput { message: "the assignment has no {required.name} in it" }
  }

  if ambiguities.in_assignment(assignment) is some(ambiguity) {
    fail BadInput { message: ambiguity.message() }
  }
}

fn check_inputs_differ(assignment: Path?, fleet: Path?) {
  if assignment is none and fleet is none {
    fail BadInput { message: "the assignment and the fleet can't both be standard input" }
  }
}

fn run_audit(path: Path?, options: AuditOptions) -> u8 {
  claim if succeeds {
    any read_assignment(_, _) returned assignment {
      result == if is_safe(assignment, options.need) { 0 } else { 1 }
    }
  }

  claim if succeeds and result == 0 and options.fleet is not none {
    any read_fleet(_) returned fleet {
      any read_assignment(_, _) returned assignment { fits_fleet(assignment, fleet) }
    }
  }

  if options.fleet is some(file) { check_inputs_differ(path, file.path()) }
  fleet = if options.fleet is some(file) { read_fleet(file.path()) } else { none }
  assignment = read_assignment(path, fleet)
  proof safe_means_fit(assignment, options.need)
  var is_clean = false
  io.with_stdout(add => {
    is_clean = audit_report.write_audit(assignment, options.need, add)
  })

  if is_clean { 0 } else { exit_findings }
}

// The inventory has the whole fleet.
fn read_drained(list: Str, inventory: Inventory) -> Set<Size> {
  // Just the servers that the list names are drained.
  claim if succeeds {
    arguments.parse_servers(list) is some(names)
      and every server, name in inventory.server_names { result.has(server) == names.has(name) }
  }

  names = arguments.parse_servers(list) else fail BadInput {
    message: "--drain has to give servers joined by commas, such as east/3,west/1",
  }

  inventory.look_up(names) catch bad { fail BadInput { message: "--drain: {bad.message()}" } }
}

fn checked_size(size: Positive, need: Positive, fleet: Inventory, drained: Size) -> Size {
  if size < need { fail BadInput { message: "--size is below --need" } }
  if size < fleet.zones.size {
    fail BadInput { message: "--size is below the fleet's number of zones, {fleet.zones.size}" }
  }

  usable = fleet.server_names.size - drained
  if size > usable {
    which = if drained == 0 { "servers" } else { "servers that aren't drained" }
    fail BadInput { message: "--size is above the fleet's number of {which}, {usable}" }
  }

  size
}

fn run_assign(path: Path?, options: AssignOptions) -> u8 {
  // What's passed on for writing is safe in the whole fleet, and has the file's tenants.
  claim before Document.rewritten(document, placement) {
    tenants = document.assignment.tenants
    passes_audit(placement.inventory, placement.tenants, options.need)
      and placement.tenants.size == tenants.size
      and (every position, tenant in placement.tenants {
        tenant.name == tenants[position].name
          and (options.mend
            or tenants[position].servers.is_empty()
            or tenant.servers == tenants[position].servers)
      })
      and document.assignment.inventory.server_names.is_prefix_of(placement.inventory.server_names)
      and any read_fleet(_) returned fleet {
        (every name in fleet.server_names { placement.inventory.server_names.has(name) })
          and every name in placement.inventory.server_names { fleet.server_names.has(name) }
      }
  }

  // Nobody is left on a server that --drain names, or put on one.
  claim before Document.rewritten(_, placement) {
    if options.drain is some(list) {
      arguments.parse_servers(list) is some(names) and every tenant in placement.tenants {
        every server in tenant.servers { not names.has(placement.inventory.server_names[server]) }
      }
    }
  }

  check_inputs_differ(path, options.fleet.path())
  fleet = read_fleet(options.fleet.path())
  document = read_document(path, fleet)
  inventory = document.assignment.inventory.completed_by(fleet)
  drained = if options.drain is some(list) { read_drained(list, inventory) } else { Set<Size>() }
  request = Request {
    size: checked_size(options.size, options.need, fleet, drained.size),
    need: options.need,
    seed: options.seed?.limbs.first() else 0,  // The generator only uses the low 64 bits.
    may_move: options.mend,
    drained,
  }

  placement = placements.assign(inventory, document.assignment.tenants, request)
  io.write_stdout(document.rewritten(placement))
  io.print_error(placement.counts())
  0
}

fn run() -> u8 {
  // The help is written here, so that losing it is reported like losing any other output.
  command = cli.read<Command>("overlap", reject_repeats: true, prints_help: false) catch e {
    if e.reason is not :help { return cli.report(e) }
    help = e.help.map(line => "{line}\n").join("")

    // That's what cli says of any FileOrDash, but these files are only read.
    io.write_stdout(help.replace("standard input or output", "standard input"))
    return 0
  }

  match command {
    :plan(options) => run_plan(options)
    :audit(file, options) => run_audit(file.path(), options)
    :assign(file, options) => run_assign(file.path(), options)
  }
}

fn main() -> u8 {
  // An audit's verdict is the exit code, and one that fails never looks like a verdict.
  claim every run_audit(_, _) returned code { result == code }
  claim if run_audit called and result <= 1 { run_audit returned _ }

  run() catch failure {
    match failure {
      BadInput(bad) => io.report(exit_bad_input, "overlap: {system.unquoted_line(bad.message)}")
      Stuck(stuck) => io.report(exit_findings, "overlap: {system.unquoted_line(stuck.message())}")
      io.Error(e) => io.report(exit_lost_output, "overlap: the output is incomplete: {e}")
    }
  }
}
