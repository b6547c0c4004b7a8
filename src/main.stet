// household PLAN
//
// Reads a parent's plan, and lists the files that each device has room for.
import cli
import io
import system
import ./plan

// Simulates the computers in one home as they share large downloads.
data Options { plan: cli.File }

Options is cli.Cli { plan as "PLAN" }

fn refuse(message: Str) -> u8 { io.report(2, "household: {system.unquoted_line(message)}") }

fn main() -> u8 {
  options = cli.read<Options>("household") catch e { return cli.report(e) }
  text = io.read_text(options.plan.path()) catch e { return refuse("{e}") }
  household = plan.parse(text) catch e {
    return refuse(if e.line is some(line) { "line {line}: {e.message}" } else { e.message })
  }

  for number, device in household.devices {
    names = household.files_kept_by(number).map(file => household.files[file].name)
    Console.print("{device.name}: {names.join(" ")}")
  }

  0
}
