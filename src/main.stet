// The command line. This is the only module that reads or prints.
import cli
import io
import ./report
import ./setup { Setup }
import ./timing_map

const needs_attention: u8 = 1
const bad_input: u8 = 2
const output_lost: u8 = 3

// Builds a draft ignition table for the engine that a JSON file describes.
type Command =
  | build(file: cli.File, BuildOptions)  // print the ignition table

data BuildOptions {
  format: Format = :text,  // a table to read, the bare table, or a line for each cell
}

type Format = text | csv | cells

Command is cli.Cli
BuildOptions is cli.Cli { format as "--format" }

type Output { text: Text, warning: LogLine? = none }

fn read_setup(file: cli.File) -> Setup { setup.parse(io.reader(file.path()).read_all()) }

fn build(setup: Setup, format: Format) -> Output {
  cells = timing_map.build(setup)
  text = match format {
    :text => report.table_text(setup, cells)
    :csv => report.table_csv(setup, cells)
    :cells => report.cells_csv(setup, cells)
  }

  Output { text, warning: report.warning(cells) }
}

fn run(command: Command) -> Output {
  match command {
    :build(file, options) => build(read_setup(file), options.format)
  }
}

fn main() -> u8 {
  command = cli.read<Command>("sparkmap") catch e { return cli.report(e) }
  output = run(command) catch e { return io.report(bad_input, "sparkmap: {e}") }
  io.with_stdout(add => add(output.text)) catch e {
    return io.report(output_lost, "sparkmap: the output is incomplete: {e}")
  }

  warning = output.warning else return 0
  io.report(needs_attention, "sparkmap: {warning}")
}
