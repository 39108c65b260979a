// The map's edges, and what each does to swell that comes in over it.

import ./depth_map { Cell, DepthMap, Edge }
import ./vector { Vector }
import ./waves { Period }

// The edges of the map that face the open sea. Swell that comes in over one has crossed a gentle
// slope from deep water, which has turned it. If just one is marked, the two next to it are the
// map's sides, and the coast is taken to run straight on past them. Swell then only comes in over
// the opposite edge where the water is at least half its deep wavelength.
pub data Edges { west: Bool = false, north: Bool = false, east: Bool = false, south: Bool = false }

fn Edges.has(self, edge: Edge) -> Bool {
  match edge {
    :west => @west
    :north => @north
    :east => @east
    :south => @south
  }
}

// The marked edge, if there's just one.
fn Edges.only(self) -> Edge? {
  match (@west, @north, @east, @south) {
    (true, false, false, false) => :west
    (false, true, false, false) => :north
    (false, false, true, false) => :east
    (false, false, false, true) => :south
    else => none
  }
}

pub spec fn has_sides(marked: Edges) -> Bool {
  [marked.west, marked.north, marked.east, marked.south].count(is_marked => is_marked) == 1
}

// The cell on the one marked edge that's straight out to sea from this one.
spec fn Edges.seaward_of(self, cell: Cell, map: DepthMap) -> Cell {
  Cell {
    column: if @west { 0 } else if @east { map.columns - 1 } else { cell.column },
    row: if @south { 0 } else if @north { map.rows - 1 } else { cell.row },
  }
}

// A gentle slope from deep water, whose contours are straight. A side of the map cuts across them.
pub data Slope { shoreward: Vector, is_at_side: Bool }

// How swell comes onto the map, if it does.
pub type Inlet = unturned | over(Slope) | kept_out

// A heading that's worked out from a compass point isn't quite along the grid. One that's within
// this many radians of the coast's runs along it.
const rounding = 1e-9

// Swell at the place where it meets an edge.
pub data Meeting { edge: Edge, position: Vector, heading: Vector, period: Period }

pub fn inlet(marked: Edges, meeting: Meeting, map: DepthMap, tide: F64) -> Inlet {
  spec is_marked = marked.has(meeting.edge)
  spec is_side = has_sides(marked)
    and if meeting.edge is :west | :east {
      marked.north or marked.south
    } else {
      marked.west or marked.east
    }

  spec is_landward = has_sides(marked) and not is_marked and not is_side
  spec cell = map.cell_at(meeting.position)
  spec is_deep = map.water(cell, tide) >= waves.deep_wavelength(meeting.period) / 2.0

  // **Edges.** A marked edge turns all swell, and none is kept out unless just one is marked.
  claim if is_marked {
    result == :over(Slope { shoreward: meeting.edge.inward(), is_at_side: false })
  }

  claim if not is_marked and not has_sides(marked) { result == :unturned }

  // **Edges.** With one marked, swell comes from landward just where the water is deep.
  claim if is_landward {
    result == if is_deep { :unturned } else { :kept_out }
  }

  // **Edges.** And whichever edge it meets, it only gets into the shallows by a slope from the sea.
  claim if has_sides(marked) and result == :unturned { is_deep }

  // **Land.** Swell is only brought to water at a side if there's no land between that and the
  // marked edge.
  claim if is_side and result is :over(_) and map.is_wet(cell, tide) {
    map.has_no_land(marked.seaward_of(cell, map), cell, tide)
  }

  Meeting { edge, position, heading, period } = meeting
  if marked.has(edge) {
    return :over(Slope { shoreward: edge.inward(), is_at_side: false })
  }

  seaward = marked.only() else return :unturned
  shoreward = seaward.inward()
  water = map.water(map.cell_at(position), tide)
  if edge.inward().dot(shoreward) < 0.0 or heading.dot(shoreward) <= rounding {
    // No slope could have brought this swell from deep water into the shallows.
    return if water >= waves.deep_wavelength(period) / 2.0 { :unturned } else { :kept_out }
  }

  // Land on the side runs on past it too, and shelters the water behind.
  offshore = seaward.horizon(position)
  if water > 0.0 and not map.is_clear(offshore, position, tide) { return :kept_out }

  :over(Slope { shoreward, is_at_side: true })
}
