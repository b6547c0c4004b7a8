// household PLAN
//
// Reads a parent's plan, simulates the household and prints a summary. It exits with 0 if every
// file got ready, 1 if any didn't, 2 if the plan or an option is wrong, and 3 if output was lost.
import cli
import io
import system
import ./house
import ./plan
import ./summary

// Ten years. The total downloaded in that time still fits in an Int.
type Days = Int where 1 <= it <= 3650

// Simulates the computers in one home as they share large downloads.
data Options {
  plan: cli.File,
  days: Days = 30,  // give up after this many days
}

Options is cli.Cli { plan as "PLAN" }

fn refuse(message: Str) -> u8 { io.report(2, "household: {system.unquoted_line(message)}") }

fn main() -> u8 {
  options = cli.read<Options>("household") catch e { return cli.report(e) }
  text = io.read_text(options.plan.path()) catch e { return refuse("{e}") }
  household = plan.parse(text) catch e {
    return refuse(if e.line is some(line) { "line {line}: {e.message}" } else { e.message })
  }

  finished = house.simulate_plan(household, house.Trouble {}, options.days)
  io.with_stdout(add => add(summary.text(finished))) catch e {
    return io.report(3, "household: the output is incomplete: {e}")
  }

  if finished.tally.deliveries.all(delivery => delivery.progress is :ready(_)) { 0 } else { 1 }
}
