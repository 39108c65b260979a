import ./edges { Edges }
import ./surf { Surf }

// What a packet meets during one hour. The middle four are described in the library's Settings.
pub data Conditions {
  tide: F64,
  breaking_fraction: F64,
  fade_height: F64,
  halving_distance: F64,
  open_edges: Edges = Edges {},
  surf: Surf = surf.calm(),
}
