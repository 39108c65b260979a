// Measures a packet's load in a cell, which is what it adds to the square of the height there.
// Plain swell is measured by how its strips cover the cell, and banded swell by the energy that
// gets there.

import ./depth_map { Cell }
import ./packet { Packet }
import ./pulse { seconds_per_hour }
import ./waves

// What's measured of one packet while it's in one cell.
pub trait Measure {
  // Notes any step that was in the cell.
  note_step(edit self, packet: Packet, cell_size: F64)

  // Notes a step that ended closer to abreast of the cell's middle than any before it. The packet
  // passes the middle at a distance of `aside`.
  note_passing(edit self, packet: Packet, aside: F64, cell_size: F64)

  load(self, cell: Cell, edit overwide: Overwide) -> F64

  // The share of its energy that it has left if it breaks by itself, where waves can be this high.
  share_under(self, limit: F64) -> F64
}

// Each pulse's number, with each cell that one of its overwide strips has crossed.
pub type Overwide = Set<(Int, Cell)>

// A plain pulse's strips lie side by side, and each is as high as the sea that it covers.
pub type PlainMeasure {
  pulse: Int,
  // Its greatest height in the cell, since that's what it would break by.
  height: F64 = 0.0,
  // The share of the cell that it covers.
  coverage: F64 = 0.0,
  // If the strip is overwide, the coverage that would put all of its energy in this cell.
  gathered: F64? = none,
}

pub fn PlainMeasure.new(pulse: Int) -> PlainMeasure { PlainMeasure { pulse } }

pub PlainMeasure is Measure {
  fn note_step(edit self, packet: Packet, _cell_size: F64) { @height = max(@height, packet.height) }

  fn note_passing(edit self, packet: Packet, aside: F64, cell_size: F64) {
    width = packet.area() / (packet.speed() * seconds_per_hour)
    @coverage = coverage(aside, width, cell_size)
    @gathered = gathered(packet, width, cell_size)
  }

  // One overwide strip may be part of an even fan, which its own height describes. But strips that
  // wide can't share a cell side by side, so any more from that pulse overlap it, and they stand
  // for all those that cover the cell without passing through it.
  fn load(self, cell: Cell, edit overwide: Overwide) -> F64 {
    var covered = @coverage
    if @gathered is some(whole) and not overwide.add((@pulse, cell)) { covered = whole }
    @height * @height * covered
  }

  fn share_under(self, limit: F64) -> F64 {
    if @height > limit { (limit / @height).powi(2) } else { 1.0 }
  }
}

// The share of a gate in the middle of a cell that a strip covers, if it passes this far from
// there.
//
// A count of packets would read high in some cells and break swell that's under the limit, but
// strips that lie side by side cover a gate just once. It's narrower than the cell by a strip's
// width, so that each strip that touches it is in the cell. A narrower one than a quarter of the
// cell would catch the seams between strips, whose widths aren't exact.
fn coverage(offset: F64, width: F64, cell_size: F64) -> F64 {
  gate = max(cell_size - width, cell_size / 4.0)
  overlap = min(offset + width / 2.0, gate / 2.0) - max(offset - width / 2.0, -gate / 2.0)
  max(overlap, 0.0) / gate
}

// Widths aren't exact, so a strip has to be this many times as wide as a cell to be overwide.
const overwide_margin = 1.1

// How many times a strip would cover a cell if it were gathered into it, or none unless it's
// overwide: wider than the cell, and than it would be in open ocean. It's never gathered to less
// than that width, or a pulse with few packets would count as higher than it was sent.
fn gathered(packet: Packet, width: F64, cell_size: F64) -> F64? {
  cell_width = cell_size * (packet.heading.x.abs() + packet.heading.y.abs())
  room = max(cell_width, open_width(packet))
  if width > room * overwide_margin { width / room } else { none }
}

// A band's strips don't lie side by side, so its height can only be had from the energy that gets
// to a cell.
pub type BandMeasure {
  // The greatest height that the packet's energy would make in a strip that's one cell wide.
  cell_wide_height: F64 = 0.0,
  // The length of its path through the cell, in cells.
  path: F64 = 0.0,
}

pub fn BandMeasure.new() -> BandMeasure { BandMeasure {} }

pub BandMeasure is Measure {
  fn note_step(edit self, packet: Packet, cell_size: F64) {
    height = (packet.energy / (cell_size * packet.speed() * seconds_per_hour)).sqrt()
    @cell_wide_height = max(@cell_wide_height, height)
  }

  fn note_passing(edit self, packet: Packet, aside: F64, cell_size: F64) {
    @path = path_through_cell(packet, aside, cell_size)
  }

  fn load(self, _cell: Cell, edit _overwide: Overwide) -> F64 {
    @cell_wide_height * @cell_wide_height * @path
  }

  // A banded packet has no height of its own to break by.
  fn share_under(self, _limit: F64) -> F64 { 1.0 }
}

// The length of a banded packet's path through a cell, in cells, if it passes this far from the
// middle. But like a gathered strip, it never counts as higher than it was sent.
fn path_through_cell(packet: Packet, offset: F64, cell_size: F64) -> F64 {
  (x, y) = (packet.heading.x.abs(), packet.heading.y.abs())
  from_corner = (x + y) / 2.0 - offset.abs() / cell_size
  if from_corner <= 0.0 { return 0.0 }

  length = if from_corner < min(x, y) { from_corner / (x * y) } else { 1.0 / max(x, y) }
  min(length, cell_size / open_width(packet))
}

// How wide the strip would be in open ocean.
fn open_width(packet: Packet) -> F64 {
  packet.open_area / (waves.deep_speed(packet.period) * seconds_per_hour)
}
