// The map's edges, and what each does to swell that comes in over it.

import ./depth_map { Edge }
import ./vector { Vector }

// The edges of the map that face the open sea. Swell that comes in over one has crossed a gentle
// slope from deep water, which has turned it. If just one is marked, the two next to it are the
// map's sides, and the coast is taken to run straight on past them.
pub data Edges { west: Bool = false, north: Bool = false, east: Bool = false, south: Bool = false }

fn Edges.has(self, edge: Edge) -> Bool {
  match edge {
    :west => @west
    :north => @north
    :east => @east
    :south => @south
  }
}

// The marked edge, if there's just one.
fn Edges.only(self) -> Edge? {
  match (@west, @north, @east, @south) {
    (true, false, false, false) => :west
    (false, true, false, false) => :north
    (false, false, true, false) => :east
    (false, false, false, true) => :south
    else => none
  }
}

// A gentle slope from deep water, whose contours are straight. A side of the map cuts across them.
pub data Slope { shoreward: Vector, is_at_side: Bool }

// How swell comes onto the map.
pub type Inlet = unturned | over(Slope)

// A heading that's worked out from a compass point isn't quite along the grid. One that's within
// this many radians of the coast's runs along it.
const rounding = 1e-9

pub fn inlet(marked: Edges, edge: Edge, heading: Vector) -> Inlet {
  if marked.has(edge) {
    return :over(Slope { shoreward: edge.inward(), is_at_side: false })
  }

  seaward = marked.only() else return :unturned
  shoreward = seaward.inward()
  is_side = edge.inward().dot(shoreward) == 0.0
  if is_side and heading.dot(shoreward) > rounding {
    return :over(Slope { shoreward, is_at_side: true })
  }

  :unturned
}
