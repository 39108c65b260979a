// The map's edges, and what each does to swell that comes in over it.

import ./depth_map { Edge }
import ./vector { Vector }

// The edges of the map that face the open sea. Swell that comes in over one has crossed a gentle
// slope from deep water, which has turned it.
pub data Edges { west: Bool = false, north: Bool = false, east: Bool = false, south: Bool = false }

fn Edges.has(self, edge: Edge) -> Bool {
  match edge {
    :west => @west
    :north => @north
    :east => @east
    :south => @south
  }
}

// A gentle slope from deep water, whose contours are straight.
pub data Slope { shoreward: Vector }

// How swell comes onto the map.
pub type Inlet = unturned | over(Slope)

pub fn inlet(marked: Edges, edge: Edge) -> Inlet {
  if marked.has(edge) { :over(Slope { shoreward: edge.inward() }) } else { :unturned }
}
