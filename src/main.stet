// The command `overlap`. This module reads the arguments and prints, and no other uses a port.
import cli
import io
import system
import ./arguments
import ./assignments { Assignment, BadLine }
import ./audit_report
import ./audits { is_safe }
import ./fleets { Positive }
import ./plan_report
import ./plans
import ./risks { Noisy, Scenario }

// Sizes tenants' random server subsets, so that one tenant's overload rarely takes down another.
type Command =
  | plan(PlanOptions)  // compare subset sizes, and recommend one
  // check an assignment, with lines like: acme east/1 west/3
  | audit(file: cli.FileOrDash, AuditOptions)

data PlanOptions {
  zones: Text,         // servers in each zone, such as 4,4,4
  sizes: Text,         // candidate subset sizes, such as 3-6,9
  need: Positive,      // working servers that a tenant needs
  noisy: Noisy,        // tenants that may overload at once
  tenants: Positive?,  // tenants in all, to see how many neighbors one could take down
}

data AuditOptions {
  need: Positive,  // working servers that a tenant needs
}

Command is cli.Cli
AuditOptions is cli.Cli
PlanOptions is cli.Cli { zones as "--zones LIST", sizes as "--sizes LIST" }

type BadInput { message: Text }

const exit_findings: u8 = 1
const exit_bad_input: u8 = 2
const exit_lost_output: u8 = 3

fn run_plan(options: PlanOptions) -> u8 {
  fleet = arguments.parse_fleet(options.zones) else fail BadInput {
    message: "--zones has to give each zone's number of servers, such as 4,4,4",
  }

  ranges = arguments.parse_sizes(options.sizes)
    else fail BadInput { message: "--sizes has to give sizes or rising ranges, such as 3-6,9" }
  scenario = Scenario { fleet, need: options.need, noisy: options.noisy }
  if scenario.need > fleet.servers {
    fail BadInput { message: "--need is above the fleet's number of servers, {fleet.servers}" }
  }

  if options.tenants is some(tenants) and tenants <= scenario.noisy {
    fail BadInput { message: "--tenants has to be above --noisy, or nobody is a bystander" }
  }

  plan = plans.make_plan(scenario, ranges)
    else fail BadInput { message: "no candidate fits. {plan_report.size_limits(scenario)}" }
  io.write_stdout(plan_report.report(scenario, ranges, plan, options.tenants))
  0
}

// Reads standard input if there's no path.
fn read_assignment(path: Path?) -> Assignment {
  claim if succeeds {
    not result.inventory.server_names.is_empty() and result.is_unambiguous()
  }

  var assignment = Assignment.new(), line_number = 0
  io.reader_or_stdin(path).each_line(line => {
    line_number += 1
    assignment.add_line(line)
  }) catch failure {
    message = match failure {
      BadLine(bad) => "line {line_number}: {bad.message()}"
      io.Error(e) => "{e}"
    }

    fail BadInput { message }
  }

  // An export that failed shouldn't pass its audit.
  if assignment.inventory.zones.is_empty() {
    fail BadInput { message: "the assignment has no servers in it" }
  }

  if assignment.ambiguity() is some(ambiguity) { fail BadInput { message: ambiguity.message() } }

  assignment
}

fn run_audit(path: Path?, need: Positive) -> u8 {
  claim if succeeds {
    any read_assignment(_) returned assignment {
      result == if is_safe(assignment, need) { 0 } else { 1 }
    }
  }

  assignment = read_assignment(path)
  var is_clean = false
  io.with_stdout(add => { is_clean = audit_report.write_audit(assignment, need, add) })
  if is_clean { 0 } else { exit_findings }
}

fn run() -> u8 {
  // The help is written here, so that losing it is reported like losing any other output.
  command = cli.read<Command>("overlap", reject_repeats: true, prints_help: false) catch e {
    if e.reason is not :help { return cli.report(e) }
    io.write_stdout(e.help.map(line => "{line}\n").join(""))
    return 0
  }

  match command {
    :plan(options) => run_plan(options)
    :audit(file, options) => run_audit(file.path(), options.need)
  }
}

fn main() -> u8 {
  // An audit's verdict is the exit code, and one that fails never looks like a verdict.
  claim every run_audit(_, _) returned code { result == code }
  claim if run_audit called and result <= 1 { run_audit returned _ }

  run() catch failure {
    match failure {
      BadInput(bad) => io.report(exit_bad_input, "overlap: {system.unquoted_line(bad.message)}")
      io.Error(e) => io.report(exit_lost_output, "overlap: the output is incomplete: {e}")
    }
  }
}
