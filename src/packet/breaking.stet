// Breaks a packet, by its own height and by the cut of each cell that it's in.

part of packet

// Breaks the packet in each cell of the leg that it has just traveled, and shows that to `watch`.
fn Packet.break_along(
  edit self,
  leg: Leg,
  map: DepthMap,
  conditions: Conditions,
  start: ProofOnly<Cell>,
  watch: fn(Packet, Leg),
) {
  proved require leg.is_reached_from(start, map, conditions.tide)

  claim @is_in_step_with(old self)
  claim before show(_, shown, _) { shown.is_reached_from(start, map, conditions.tide) }
  claim not @is_too_high_in(map.cell_at(leg.from), map, conditions)
  claim not @is_too_high_in(map.cell_at(leg.to), map, conditions)
  claim if map.cut_corner(leg.from, leg.to) is some(corner) {
    not @is_too_high_in(corner, map, conditions)
  }

  claim last Packet.take_cut(_, cut) returned _
    and identical(cut, conditions.surf.get(map.cell_at(leg.to)))

  var rest = leg
  leg.each_cell(map, cell => @break_in(cell, map, conditions, edit rest, start, watch))
  show(self, rest, watch)
}

spec fn Packet.is_low_enough_at(
  self,
  point: Vector,
  map: DepthMap,
  conditions: Conditions,
) -> Bool {
  Cell { column, row } = map.cell_at(point)
  map.depths.get(row * map.columns + column) is some(depth)
    and @height <= conditions.breaking_fraction * (depth + conditions.tide)
}

spec fn Packet.is_too_high_in(self, cell: Cell, map: DepthMap, conditions: Conditions) -> Bool {
  not @is_banded and @height > conditions.breaking_fraction * map.water(cell, conditions.tide)
}

// Breaks the packet if a cell on its leg is too shallow, for all the swell there or for this packet
// alone. It's whole until it gets there, so `watch` is then shown the part of the leg that comes
// before, and `leg` is left with the rest.
inline fn Packet.break_in(
  edit self,
  cell: Cell,
  map: DepthMap,
  conditions: Conditions,
  edit leg: Leg,
  start: ProofOnly<Cell>,
  watch: fn(Packet, Leg),
) {
  proved require leg.is_reached_from(start, map, conditions.tide)

  claim leg.is_reached_from(start, map, conditions.tide)
  claim @is_in_step_with(old self)
  claim before show(_, shown, _) { shown.is_reached_from(start, map, conditions.tide) }
  claim not @is_too_high_in(cell, map, conditions)
  claim @height <= old @height
  claim last Packet.take_cut(_, taken) returned _ and identical(taken, conditions.surf.get(cell))

  // Most steps break nothing, and needn't pay for a copy of the packet.
  (cut, water) = (conditions.surf.get(cell), map.water(cell, conditions.tide))
  if @kept <= cut.most and @height <= conditions.breaking_fraction * water {
    @take_cut(cut)
    return
  }

  arriving = self

  // The shared cut comes first, or a storm that's too high by itself would lose more than the rest.
  @take_cut(cut)
  @limit_height(water, conditions)
  if @energy < arriving.energy {
    share = map.share_before(cell, leg.from, leg.to)
    before = leg.up_to(share)
    proof depth_map.between_is_open(map, leg.from, leg.to, before.to, conditions.tide)
    if share > 0.0 { show(arriving, before, watch) }
    leg = Leg { ..leg, from: before.to, seconds: leg.seconds - before.seconds }
  }
}

// Breaks the packet if the swell in its cell has to lose more than the packet has lost so far.
fn Packet.take_cut(edit self, cut: Cut) {
  spec is_cut = old @kept > cut.most

  claim @has_broken or identical(self, Packet { ..old self, kept: cut.kept })
  claim if not is_cut { identical(self, Packet { ..old self, kept: cut.kept }) }
  claim if is_cut and cut.most / old @kept < 1.0 {
    @has_broken and @energy == old @energy * (cut.most / old @kept)
  }

  claim @kept == cut.kept
  claim @height <= old @height

  share = cut.leaves(@kept)
  if share < 1.0 {
    @energy *= share
    @height *= share.sqrt()
    @has_broken = true
  }

  @kept = cut.kept
}

// Breaks the packet if it's too high for this much water. It then loses the energy that won't fit.
// A banded packet has no height of its own to break by.
fn Packet.limit_height(edit self, water: F64, conditions: Conditions) {
  spec is_too_high = not old @is_banded and old @height > conditions.breaking_fraction * water

  claim @has_broken == (old @has_broken or is_too_high)
  claim if is_too_high {
    @height == conditions.breaking_fraction * water
  } else {
    identical(self, old self)
  }

  limit = conditions.breaking_fraction * water
  if @height > limit and not @is_banded {
    height_ratio = limit / @height
    @energy *= height_ratio * height_ratio
    @height = limit
    @has_broken = true
  }
}
