// The tests in commands/ run the real main on a simulated machine, and these are their helpers.
// The help belongs to no one command, so it's tested here.
import server/scenarios { CommandResult, run_command, write_file }

pub fn with_tool(scene: fn()) { scenarios.run(main, autostart: false, scene) }

pub fn refusal(message: Str) -> CommandResult {
  CommandResult { exit_code: 2, stderr: "overlap: {message}\n" }
}

pub fn fleet_refusal(message: Str) -> CommandResult { refusal("the fleet's file: {message}") }

pub fn assigned(stdout: Str, counts: Str) -> CommandResult {
  CommandResult { stdout, stderr: "{counts}\n" }
}

pub fn stuck(message: Str) -> CommandResult {
  CommandResult { exit_code: 1, stderr: "overlap: {message}\n" }
}

pub fn audit_with(fleet: [u8], input: Str, need: Int = 1) -> CommandResult {
  write_file("fleet", fleet)
  run_command("audit - --need {need} --fleet fleet", input: input)
}

pub fn assign_with(fleet: Str, input: [u8], options: Str) -> CommandResult {
  write_file("fleet", fleet)
  write_file("tenants", input)
  run_command("assign tenants --fleet fleet {options}")
}

pub const two_by_two = "east/1 east/2 west/1 west/2\n"

const three_and_two = "east/1 east/2 east/3\nwest/1 west/2\n"

pub fn drain(servers: Str, input: Str, options: Str = "--size 2 --mend") -> CommandResult {
  assign_with(three_and_two, input, "--need 1 --drain {servers} {options}")
}

// Three zones, each with this many servers.
pub fn three_zones(servers: Size) -> List<Text> {
  ["east", "west", "north"].flat_map(zone => List.filled_by(servers, at => "{zone}/{at + 1}"))
}

pub fn servers_on(line: Str) -> List<Text> { line.words().map(word => "{word}").split_off(1) }

test "the help offers standard input for the fleet, and never standard output" with scenarios {
  command = each("audit", "assign")
  with_tool(() => {
    help = run_command("{command} --help").stdout
    expect help.contains("(- for standard input)") and not help.contains("output")
  })
}
