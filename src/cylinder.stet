// The geometry of one cylinder: a slider and crank under a flat, disc-shaped chamber.
//
// A crank angle is in degrees after top dead center, so it's negative during compression.
import json { Json }
import math { pi }
import ./quantities { AboveOne, Positive, WithinStroke }

pub data Cylinder {
  bore_mm: Positive,
  stroke_mm: Positive,
  rod_mm: Positive,
  compression_ratio: AboveOne,
  intake_closes_deg_btdc: WithinStroke,
  exhaust_opens_deg_atdc: WithinStroke,
} where rod_mm > stroke_mm / 2.0, "rod_mm must be more than half of stroke_mm"

Cylinder is Json

pub fn Cylinder.bore_m(self) -> F64 { @bore_mm / 1000.0 }

fn Cylinder.stroke_m(self) -> F64 { @stroke_mm / 1000.0 }

fn Cylinder.piston_area_m2(self) -> F64 { pi * @bore_m() * @bore_m() / 4.0 }

pub fn Cylinder.displacement_m3(self) -> F64 { @piston_area_m2() * @stroke_m() }

pub fn Cylinder.mean_piston_speed_m_s(self, speed_rpm: F64) -> F64 {
  2.0 * @stroke_m() * speed_rpm / 60.0
}

pub fn Cylinder.is_closed_at(self, crank_deg: F64) -> Bool {
  -@intake_closes_deg_btdc < crank_deg < @exhaust_opens_deg_atdc
}

pub fn Cylinder.volume_m3(self, crank_deg: F64) -> F64 {
  crank_m = @stroke_m() / 2.0
  rod_m = @rod_mm / 1000.0
  cosine = crank_deg.to_radians().cos()
  rod_height_m = (rod_m * rod_m - crank_m * crank_m * (1.0 - cosine * cosine)).sqrt()
  travel_m = crank_m * (1.0 - cosine) + (rod_m - rod_height_m)
  clearance_m = @stroke_m() / (@compression_ratio - 1.0)
  @piston_area_m2() * (clearance_m + travel_m)
}

// The area of the head, the piston and the liner around this much gas.
pub fn Cylinder.wall_area_m2(self, volume_m3: F64) -> F64 {
  2.0 * @piston_area_m2() + 4.0 * volume_m3 / @bore_m()
}
