// household PLAN
//
// Reads a parent's plan, simulates the household and prints a summary. It exits with 0 if every
// file got ready, 1 if any didn't, 2 if the plan or an option is wrong, and 3 if output was lost.
import cli
import io
import system
import ./diary { Diary }
import ./house { Trouble }
import ./network { Delay, Faults, Percent }
import ./plan { DayNumber }
import ./power { ShutdownRate }
import ./summary
import ./weekdays { day_text }

// Simulates the computers in one home as they share large downloads.
data Options {
  plan: cli.File,
  story: Bool,                  // tell what happened, before the summary
  days: DayNumber = 30,         // give up after this many days
  drop: Percent = 0,            // percent of messages that are lost
  repeat: Percent = 0,          // percent of messages that arrive twice
  delay: Delay = 0,             // most seconds that a message is held up
  damage: Percent = 0,          // percent of pieces that arrive damaged
  shutdowns: ShutdownRate = 0,  // sudden shutdowns per device, per 24 hours that it's on
  seed: Int = 1,                // chooses the random faults
}

Options is cli.Cli { plan as "PLAN" }

fn Options.trouble(self) -> Trouble {
  network = Faults { drop: @drop, repeat: @repeat, damage: @damage, delay: @delay }
  Trouble { seed: @seed, network, shutdowns: @shutdowns }
}

fn refuse(message: Str) -> u8 { io.report(2, "household: {system.unquoted_line(message)}") }

fn main() -> u8 {
  options = cli.read<Options>("household") catch e { return cli.report(e) }
  text = io.read_text(options.plan.path()) catch e { return refuse("{e}") }
  household = plan.parse(text) catch e {
    return refuse(if e.line is some(line) { "line {line}: {e.message}" } else { e.message })
  }

  var diary = Diary(household.devices.size, household.start)
  finished = house.simulate_plan(household, options.trouble(), options.days, so_far => {
    if options.story { diary.observe(so_far) }
  }) catch e {
    day = day_text(e.days_gone, household.start)
    return refuse("the stream alone needs more than the allowance on day {day}")
  }

  story = if options.story { "{diary.text}\n" } else { "" }
  io.with_stdout(add => add(story + summary.text(finished))) catch e {
    return io.report(3, "household: the output is incomplete: {e}")
  }

  if finished.tally.deliveries.all(delivery => delivery.progress is :ready(_)) { 0 } else { 1 }
}
