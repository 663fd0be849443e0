// The command line. This is the only module that reads or prints.
import cli
import io
import system
import ./controller { Retard }
import ./cycle { State }
import ./messages
import ./quantities { Finite, Load, OperatingPoint, Positive }
import ./report
import ./setup { Setup }
import ./sweep
import ./timing_map

const needs_attention: u8 = 1
const bad_input: u8 = 2
const output_lost: u8 = 3

// Builds a draft ignition table for the engine that a JSON file describes.
type Command =
  | build(file: cli.File, BuildOptions)  // print the ignition table
  | sweep(file: cli.File, SweepOptions)  // list every candidate spark at one speed and load
  | trace(file: cli.File, TraceOptions)  // follow one cycle by crank angle

data BuildOptions {
  format: Format = :text,  // a table to read, the bare table, or a line for each cell
  retard: Retard = 0,      // delay the whole table, in crank degrees rounded up to whole steps
}

data SweepOptions {
  rpm: Positive,  // the engine's speed
  kpa: Load,      // the load, as an absolute pressure
}

data TraceOptions {
  rpm: Positive,    // the engine's speed
  kpa: Load,        // the load, as an absolute pressure
  advance: Finite,  // the spark, in degrees before top dead center
}

type Format = text | csv | cells

Command is cli.Cli
BuildOptions is cli.Cli { format as "--format", retard as "--retard DEG" }

// A warning changes the exit code, and a note doesn't.
type Output { text: Text, notes: List<Text> = [], warnings: List<Text> = [] }

type ValveIsOpen {}

ValveIsOpen is Shown {
  fn text(self) -> LogLine { "--advance would fire the spark while a valve is open" }
}

fn read_setup(file: cli.File) -> Setup { setup.parse(io.reader(file.path()).read_all()) }

fn build(setup: Setup, options: BuildOptions) -> Output {
  claim if succeeds {
    built = timing_map.build(setup, options.retard)
    result.warnings.is_empty()
      == (timing_map.is_ready(built) and timing_map.has_no_weak_entry(setup, built))
  }

  // No table passes in silence with an entry that doesn't drive the engine.
  claim if succeeds and result.warnings.is_empty() {
    every row in timing_map.build(setup, options.retard) {
      every cell in row { cell.entry is some(entry) and entry.final.torque_nm() > 0.0 }
    }
  }

  cells = timing_map.build(setup, options.retard)
  proof timing_map.weak_cells_are_true(setup, cells)
  text = match options.format {
    :text => report.table_text(setup, cells)
    :csv => report.table_csv(setup, cells)
    :cells => report.cells_csv(setup, cells)
  }

  notes = messages.retard_notes(setup, cells, options.retard)
  Output { text, notes, warnings: messages.warnings(cells) }
}

fn sweep_cell(setup: Setup, options: SweepOptions) -> Output {
  point = OperatingPoint { speed_rpm: options.rpm, load_kpa: options.kpa }
  trials = sweep.run(setup.engine, point, setup.controller.candidates())
  Output { text: report.sweep_csv(setup, trials) }
}

fn trace_cycle(setup: Setup, options: TraceOptions) -> Output {
  if not setup.engine.cylinder.is_closed_at(-options.advance) { fail ValveIsOpen {} }
  point = OperatingPoint { speed_rpm: options.rpm, load_kpa: options.kpa }
  var states = List<State>()
  _ = cycle.observe(setup.engine, point, options.advance, state => states.push(state))
  Output { text: report.trace_csv(states) }
}

fn run(command: Command) -> Output {
  match command {
    :build(file, options) => build(read_setup(file), options)
    :sweep(file, options) => sweep_cell(read_setup(file), options)
    :trace(file, options) => trace_cycle(read_setup(file), options)
  }
}

fn main() -> u8 {
  claim run called or cli.read failed _
  claim if run failed _ { result == 2 and io.printed() == "".bytes }
  claim every run(_) returned output {
    if io.printed() == output.text.bytes {
      result == if output.warnings.is_empty() { 0 } else { 1 }
    } else {
      result == 3
    }
  }

  command = cli.read<Command>("sparkmap") catch e { return cli.report(e) }
  output = run(command) catch e { return io.report(bad_input, "sparkmap: {e}") }

  // Unlike the buffered ways to print, this one leaves the exit code to us if a pipe is closed.
  io.write_stdout(output.text) catch e {
    return io.report(output_lost, "sparkmap: the output is incomplete: {e}")
  }

  for line in output.notes + output.warnings { Log.line("sparkmap: {system.unquoted_line(line)}") }
  if output.warnings.is_empty() { 0 } else { needs_attention }
}
