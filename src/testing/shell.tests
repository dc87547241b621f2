// Runs the program's commands in a scene, as a user would.
import net
import server/scenarios { CommandResult, HostProcess }
import ../keys { Name }
import ./callers { server_port }

pub const no_reply = "no reply: the server is down, or doesn't know this key"

pub fn run_as(
  caller: Name,
  arguments: Str,
  input: Str = "",
  to: net.Port = server_port,
) -> CommandResult {
  scenarios.run_command(command_line(caller, arguments, to), input: input)
}

// With no `input`, the command's input stays open for the scene to type at.
pub fn start_as(
  caller: Name,
  arguments: Str,
  input: [u8]? = none,
  to: net.Port = server_port,
) -> HostProcess {
  scenarios.start_command(command_line(caller, arguments, to), piped_input: input)
}

fn command_line(caller: Name, arguments: Str, to: net.Port) -> Text {
  "{arguments} --server 127.0.0.1:{to} --key {caller}.key"
}

// The result of a command that succeeded, and had nothing to report.
pub fn printed(stdout: Str) -> CommandResult { CommandResult { stdout } }

pub fn failed_with(result: CommandResult, message: Str) -> Bool {
  result.exit_code == 1 and result.stderr.contains(message)
}

// Runs `stations`, which has to succeed and print only whole lines.
pub fn station_lines(caller: Name = "studio") -> List<Text> {
  result = run_as(caller, "stations")
  lines = result.stdout.lines().map(line => copy line)
  expect result == printed(lines.map(line => "{line}\n").join(""))
  lines
}

pub fn recount(id: Int = 7) -> CommandResult { run_as("studio", "recount {id}") }
