// Lays out the results, for a person to read, or as CSV.
import csv
import unicode
import ./controller { AngleStep, Degrees }
import ./cycle { State }
import ./fault { Fault }
import ./setup { Setup }
import ./smoothing { Grid }
import ./sweep { Obstacle, Trial }
import ./timing_map { Cell }

// This stands in a marked cell. It isn't a blank, which a spreadsheet would take for 0.
const mark = "none"

// Why a cell's entry has no more torque. It's printed as a letter, or by its name as `limit`.
type Reason = obstacle(Obstacle) | smoothing | retard

// In the order of the legend.
const reasons: List<Reason> = [Reason.obstacle(:torque_peak)]
  + Fault.all.map(fault => Reason.obstacle(:fault(fault)))
  + [Reason.obstacle(:range), Reason.smoothing, Reason.retard]

fn Reason.name(self) -> Str {
  match self {
    :obstacle(obstacle) => obstacle.name()
    :smoothing => "smoothing"
    :retard => "retard"
  }
}

data Sign { letter: Str, meaning: Str }

fn Reason.sign(self) -> Sign {
  match self {
    :obstacle(:torque_peak) => Sign { letter: "T", meaning: "at the torque peak" }
    :obstacle(:fault(fault)) => Sign { letter: fault.letter, meaning: fault.meaning }
    :obstacle(:range) => Sign { letter: "R", meaning: "at the end of the controller's range" }
    :smoothing => Sign { letter: "S", meaning: "delayed by smoothing" }
    :retard => Sign { letter: "D", meaning: "delayed by --retard" }
  }
}

// What each letter tells the reader about the cell's final entry.
spec fn is_true_letter(setup: Setup, cell: Cell, letter: u8?) -> Bool {
  if cell.advance() != cell.smoothed() { return letter == 'D' }
  if cell.gives_up_torque(setup) { return letter == 'S' }
  match letter {
    some('T') => timing_map.has_obstacle(setup, cell.point, cell.advance(), :torque_peak)
    some('K') => timing_map.has_obstacle(setup, cell.point, cell.advance(), :fault(:knock))
    some('B') => timing_map.has_obstacle(setup, cell.point, cell.advance(), :fault(:late_burn))
    some('P') => timing_map.has_obstacle(setup, cell.point, cell.advance(), :fault(:pressure))
    some('E') => timing_map.has_obstacle(setup, cell.point, cell.advance(), :fault(:exhaust))
    some('R') => timing_map.has_obstacle(setup, cell.point, cell.advance(), :range)
    else => false
  }
}

// Each name in the column `limit` tells the reader what this letter does.
spec fn letter_named(name: Str) -> u8? {
  match name {
    "torque_peak" => 'T'
    "knock" => 'K'
    "late_burn" => 'B'
    "pressure" => 'P'
    "exhaust" => 'E'
    "range" => 'R'
    "smoothing" => 'S'
    "retard" => 'D'
    else => none
  }
}

fn reason_for(cell: Cell) -> Reason {
  if cell.entry is some(entry) and entry.retarded_by() > 0 { return :retard }
  if cell.entry is some(entry) and entry.is_later_than_best() { return :smoothing }
  :obstacle(cell.obstacle)
}

// Prints as many places as the step has, which is exact for any multiple of it.
pub fn angle_text(angle: Degrees, step: AngleStep) -> Text {
  require angle.units % step.units == 0

  unused = step.text().size - step.text().without_trailing_zeros().size
  text = angle.text()
  text[..text.size - unused]
}

fn entry_text(setup: Setup, cell: Cell) -> Text {
  advance = cell.advance() else return mark
  angle_text(advance, setup.controller.angle_step_deg)
}

// A heading with the speeds, and then a row for each load.
fn grid_rows(setup: Setup, cells: Grid<Cell>, show: fn(Cell) -> Text) -> Grid<Text> {
  var heading: List<Text> = ["kPa/rpm"]
  for speed_rpm in setup.speeds_rpm { heading.push("{speed_rpm}") }

  var rows: Grid<Text> = [heading]
  for row, load_kpa in setup.loads_kpa {
    var texts: List<Text> = ["{load_kpa}"]
    for cell in cells[row] { texts.push(show(cell)) }
    rows.push(texts)
  }

  rows
}

spec fn has_true_signs(setup: Setup, cell: Cell, text: [u8]) -> Bool {
  opaque
  is_true_letter(setup, cell, text.last()) and if cell.is_rough() { text.first() == '!' }
}

fn cell_text(setup: Setup, cell: Cell) -> Text {
  claim if cell.is_right(setup) { has_true_signs(setup, cell, result.bytes) }

  flag = if cell.is_rough() { "!" } else { "" }
  "{flag}{entry_text(setup, cell)} {reason_for(cell).sign().letter}"
}

fn text_rows(setup: Setup, cells: Grid<Cell>) -> Grid<Text> {
  proved require timing_map.has_right_cells(setup, cells)
  claim result.size == cells.size + 1 and every row in 0..cells.size {
    result[row + 1].size == cells[row].size + 1 and every column, cell in cells[row] {
      has_true_signs(setup, cell, result[row + 1][column + 1].bytes)
    }
  }

  grid_rows(setup, cells, cell => cell_text(setup, cell))
}

pub fn table_text(setup: Setup, cells: Grid<Cell>) -> Text {
  proved require timing_map.has_right_cells(setup, cells)

  rows = text_rows(setup, cells)
  grid = unicode.format_table(rows, List.filled(setup.speeds_rpm.size + 1, unicode.Align.right))
  "Spark advance, in degrees before top dead center\n\n{grid}\n{legend(cells)}"
}

// Explains only the signs that this table uses.
fn legend(cells: Grid<Cell>) -> Text {
  var rows = Grid<Text>()
  for reason in reasons {
    if has_cell(cells, cell => reason_for(cell) == reason) {
      rows.push([reason.sign().letter, reason.sign().meaning])
    }
  }

  if has_cell(cells, cell => cell.entry is none) { rows.push([mark, "no angle is acceptable"]) }
  if has_cell(cells, cell => cell.is_rough()) {
    rows.push(["!", "rough: too far ahead of a neighbor, but no later angle is acceptable"])
  }

  unicode.format_table(rows, [])
}

fn has_cell(cells: Grid<Cell>, matches: fn(Cell) -> Bool) -> Bool {
  cells.any(row => row.any(matches))
}

// The bare table, to paste into a calibration tool.
pub fn table_csv(setup: Setup, cells: Grid<Cell>) -> Text {
  to_csv(grid_rows(setup, cells, cell => entry_text(setup, cell)))
}

// A line for each cell, with its final entry and then its best choice before smoothing.
pub fn cells_csv(setup: Setup, cells: Grid<Cell>) -> Text {
  var heading: List<Text> = ["speed_rpm", "load_kpa", "status", "limit"]
  heading.extend(trial_columns)
  heading.push("best_limit")
  heading.append(trial_columns.map(name => "best_{name}"))
  heading.push("held_by")

  var rows: Grid<Text> = [heading]
  for row in cells { rows.append(row.map(cell => cell_fields(setup, cell))) }
  to_csv(rows)
}

fn cell_fields(setup: Setup, cell: Cell) -> List<Text> {
  claim (result[2] == "marked") == (cell.entry is none)
  claim (result[2] == "rough") == cell.is_rough()
  claim (result[2] == "ok") == cell.is_ready()
  claim if cell.is_right(setup) { is_true_letter(setup, cell, letter_named(result[3])) }
  claim result.last() is some(last) and last == held_by(cell)

  status = if cell.entry is none { "marked" } else if cell.is_rough() { "rough" } else { "ok" }
  blanks = List.filled(trial_columns.size, Text(""))
  var fields: List<Text> = ["{cell.point.speed_rpm}", "{cell.point.load_kpa}", status]
  fields.push(reason_for(cell).name())
  fields.append(cell.entry.map(entry => trial_fields(setup, entry.final)) else blanks)
  fields.push(cell.obstacle.name())
  fields.append(cell.entry.map(entry => trial_fields(setup, entry.best)) else blanks)
  fields.push(held_by(cell))
  fields
}

// Why a marked cell has no entry, or a rough one can't be delayed further.
fn held_by(cell: Cell) -> Text {
  claim if cell.is_ready() { result == "" }
  claim if not cell.is_ready() and cell.later_faults.is_empty() { result == "range" }
  claim if not cell.is_ready() and not cell.later_faults.is_empty() {
    result == cell.later_faults.map(fault => fault.name).join("+")
  }

  if cell.entry is some(entry) and not entry.is_rough { return "" }
  if cell.later_faults.is_empty() { return "range" }
  cell.later_faults.map(fault => fault.name).join("+")
}

pub fn sweep_csv(setup: Setup, trials: [Trial]) -> Text {
  var rows: Grid<Text> = [trial_columns + ["verdict"]]
  for trial in trials {
    rows.push(trial_fields(setup, trial) + [trial.verdict.name()])
  }

  to_csv(rows)
}

pub fn trace_csv(states: [State]) -> Text {
  var rows: Grid<Text> = [
    [
      "crank_deg", "volume_cm3", "pressure_kpa", "temperature_k", "end_gas_k", "burned",
      "knock_integral",
    ],
  ]
  for state in states {
    rows.push([
      state.crank_deg.to_fixed(3),
      (state.volume_m3 * 1e6).to_fixed(3),
      state.pressure_kpa.to_fixed(1),
      state.temperature_k.to_fixed(1),
      if state.burned < 1.0 { state.end_gas_k.to_fixed(1) } else { "" },
      state.burned.to_fixed(4),
      state.knock_integral.to_fixed(4),
    ])
  }

  to_csv(rows)
}

const trial_columns: List<Text> = [
  "advance_deg", "torque_nm", "knock_integral", "peak_kpa", "exhaust_k",
]

fn trial_fields(setup: Setup, trial: Trial) -> List<Text> {
  [
    angle_text(trial.advance, setup.controller.angle_step_deg),
    trial.outcome.torque_nm.to_fixed(3),
    trial.outcome.knock_integral.to_fixed(4),
    trial.outcome.peak_pressure_kpa.to_fixed(0),
    trial.outcome.exhaust_k.to_fixed(1),
  ]
}

fn to_csv(rows: Grid<Text>) -> Text {
  var writer = csv.Writer.for_programs(',', :lf)
  for row in rows { writer.write_row(row) }
  writer.take_text()
}
