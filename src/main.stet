// The command that drives the library. It's the only module that reads or prints.
import cli
import io
import json
import system
import ./costing { Plan, cost_batch }
import ./report { report }

const program = "electrolyte-cost"

// Costs a batch of electrolytes: what to weigh, what the project is charged and what to order.
data Options {
  plan: cli.FileOrDash,  // the plan, in JSON, or - for standard input
  as_json: Bool,         // print JSON in place of tables
}

Options is cli.Cli { plan as "PLAN", as_json as "--json" }

fn read_plan(file: cli.FileOrDash) -> Plan {
  // Reading is strict, since a misspelled "on_hand" or "min_purity" would change the answer.
  json.decode_strict<Plan>(io.reader_or_stdin(file.path()).read_all())
}

// Prints the message on standard error, with any control characters escaped, and returns the code.
fn report_error(exit_code: u8, message: Str) -> u8 {
  io.report(exit_code, "{system.unquoted_line(program)}: {system.unquoted_line(message)}")
}

fn main() -> u8 {
  options = cli.read<Options>(program) catch e { return cli.report(e) }
  plan = read_plan(options.plan) catch e { return report_error(2, "{e}") }
  costing = cost_batch(plan) catch refusal { return report_error(1, "refused: {refusal}") }
  output = if options.as_json { json.pretty(json.encode(costing)) + "\n" } else { report(costing) }
  io.with_stdout(add => add(output)) catch e {
    return report_error(3, "the output is incomplete: {e}")
  }

  0
}
