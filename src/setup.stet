// The file that the user writes: an engine, its controller and the table to build.
import json { Json }
import scan
import ./controller { Controller }
import ./engine { Engine }
import ./quantities { Load, Positive }
import ./smoothing { Smoothing }

pub type Axis<T: Ordered> = List<T>
  where not it.is_empty() and every at in 1..it.size { it[at - 1] < it[at] },
    "must have at least one value, with each above the one before"

pub data Setup {
  engine: Engine,
  controller: Controller,
  smoothing: Smoothing,
  speeds_rpm: Axis<Positive>,
  loads_kpa: Axis<Load>,
}
  where engine.cylinder.is_closed_at(-F64(controller.min_advance_deg))
      and engine.cylinder.is_closed_at(-F64(controller.max_advance_deg)),
    "the controller's range must lie between the intake valve's closing and the exhaust valve's opening"

Setup is Json

// The library's own message gives a byte offset, which is little help to someone in an editor.
pub data SyntaxError { at: scan.Position }

SyntaxError is Shown {
  fn text(self) -> LogLine {
    "the setup isn't valid JSON, at line {@at.line}, column {@at.column}"
  }
}

// Only the limits may be left out, and an unknown name is refused, so a typo can't change the
// table.
pub fn parse(source: [u8]) -> Setup {
  json.decode_strict<Setup>(source) catch json.Error {
    cause: :not_json,
    offset: some(offset),
    ..,
  } {
    fail SyntaxError { at: scan.position(source.utf8_lossy(), offset) }
  }
}
