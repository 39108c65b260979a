// Moves a packet on, a step at a time, until its time is up or it ends. Each of these calls
// those that are indented below it:
//
//   travel
//     travel_to_map and come_in, in arrival.stet, if the packet is off the map
//     travel_on_map
//       plan_and_take_step, for each step
//         take_step, a second time if land is in the way
//           break_along, in breaking.stet

part of packet

// Why a packet goes no further.
pub type Ending = ashore | faded | trapped | off_map | kept_out

// Whether a packet is in the state that its ending says.
pub spec fn Packet.fits(self, ending: Ending?, map: DepthMap, conditions: Conditions) -> Bool {
  match ending {
    some(:off_map) => not map.contains(@position)
    some(:faded) => @height < conditions.fade_height and @deep_height() < conditions.fade_height
    some(:trapped) => @turning.turns_back >= 3
    some(:kept_out) => edges.has_sides(conditions.open_edges)
    some(:ashore) => true
    none => true
  }
}

// Moves the packet on for a time, or until it ends, and shows `watch` each leg of its path on
// the map.
pub fn Packet.travel(
  edit self,
  map: DepthMap,
  conditions: Conditions,
  seconds: F64,
  watch: fn(Packet, Leg),
) -> Ending? {
  // **Land.** It only moves without looking for land while it's off the map.
  claim if map.contains(old @position) { Packet.travel_to_map never called }

  // **Land.** From there on, water joins the place where it started to each leg that's shown, and
  // to the place where it stops.
  spec start = map.cell_at(old @position)

  claim if map.contains(old @position) { map.joins(start, map.cell_at(@position), conditions.tide) }
  claim before show(_, shown, _) {
    if map.contains(old @position) { shown.is_reached_from(start, map, conditions.tide) }
  }

  // **Counting.** A packet only ends for the reason that's given, and one that has faded ends.
  claim @fits(result, map, conditions)
  claim if result == :ashore { Packet.take_step returned false }
  claim if result is none and seconds > 0.0 { not @has_faded(conditions) }

  // **Banks.** None goes on once it has turned back three times.
  claim if result is none and (old @turning).turns_back < 3 { @turning.turns_back < 3 }

  var remaining = seconds
  if not map.contains(@position) {
    entry = map.entry(@position, @heading) else return :off_map
    outside = @position
    remaining = @travel_to_map(entry, conditions, seconds)
    if map.contains(@position) and not @has_faded(conditions) {
      if not @come_in(map.entry_edge(outside, @heading), map, conditions) { return :kept_out }
    }

    if @has_faded(conditions) { return :faded }
  }

  @travel_on_map(map, conditions, remaining, watch)
}

// The part of `travel` that's on the map, from the packet's place there or its way in at the edge.
fn Packet.travel_on_map(
  edit self,
  map: DepthMap,
  conditions: Conditions,
  seconds: F64,
  watch: fn(Packet, Leg),
) -> Ending? {
  spec start = map.cell_at(old @position)

  claim map.joins(start, map.cell_at(@position), conditions.tide)
  claim before show(_, shown, _) { shown.is_reached_from(start, map, conditions.tide) }
  claim if seconds == 0.0 { identical(self, old self) }
  claim @fits(result, map, conditions)
  claim if result == :ashore { Packet.take_step returned false }
  claim if result is none and (seconds > 0.0 or not (old self).has_faded(conditions)) {
    not @has_faded(conditions)
  }

  claim if result is none and (old @turning).turns_back < 3 { @turning.turns_back < 3 }

  var remaining = seconds
  while remaining > 0.0 {
    if not @plan_and_take_step(map, conditions, edit remaining, proof_only(start), watch) {
      return :ashore
    }

    if not map.contains(@position) { return :off_map }
    if @has_faded(conditions) { return :faded }
    if @turning.is_trapped() { return :trapped }
  }

  none
}

// Takes the next step, or as much of it as land leaves room for, and takes its time from
// `remaining`. Returns false if the packet has run ashore.
inline fn Packet.plan_and_take_step(
  edit self,
  map: DepthMap,
  conditions: Conditions,
  edit remaining: F64,
  start: ProofOnly<Cell>,
  watch: fn(Packet, Leg),
) -> Bool {
  proved require map.joins(start, map.cell_at(@position), conditions.tide)

  claim map.joins(start, map.cell_at(@position), conditions.tide)
  claim result or Packet.take_step returned false

  // **Periods.** The time that's used up is that of the step that was taken.
  claim before Packet.take_step(stride: taken) { taken.keeps_pace(old @period) }
  claim if result {
    last Packet.take_step(stride: taken) returned true
      and identical(remaining, old remaining - taken.seconds)
  }

  claim before show(_, shown, _) { shown.is_reached_from(start, map, conditions.tide) }

  var stride = @ray().plan(map, conditions.tide, remaining)
  course = @heading.turned(stride.half_turn)
  if not @take_step(map, conditions, stride, course, start, watch) {
    // A step may be far wider than a spot, so the water before the land has to be crossed too.
    clear = map.clearance(@position, course, stride.length, conditions.tide)
    stride = @ray().stride(map, conditions.tide, clear.length, remaining)
    has_moved = @take_step(map, conditions, stride, course, start, watch)
    if not has_moved or (clear.is_shore and stride.seconds < remaining) { return false }
  }

  remaining -= stride.seconds
  true
}

// Takes a step along a course and shows it to `watch`, unless land is in the way. This is the only
// way that a packet moves on the map.
fn Packet.take_step(
  edit self,
  map: DepthMap,
  conditions: Conditions,
  stride: Stride,
  course: Vector,
  start: ProofOnly<Cell>,
  watch: fn(Packet, Leg),
) -> Bool {
  proved require map.joins(start, map.cell_at(@position), conditions.tide)

  // **Land.** No cell that the step spans is land.
  claim if result {
    map.has_no_land(map.cell_at(old @position), map.cell_at(@position), conditions.tide)
  } else {
    identical(self, old self)
  }

  claim map.joins(start, map.cell_at(@position), conditions.tide)
  claim before show(_, shown, _) { shown.is_reached_from(start, map, conditions.tide) }

  // **Land.** Nothing but land stops it.
  spec target = (old @position).plus(course.times(stride.length))

  claim if result { identical(@position, target) }
  claim if result {
    identical(@heading, (old @heading).turned(stride.half_turn).turned(stride.half_turn))
  }

  claim identical(@period, old @period)
  claim result == map.has_no_land(map.cell_at(old @position), map.cell_at(target), conditions.tide)

  // **Breaking.** The packet is left no higher than the fraction of the depth, tide included, both
  // where it started and where it ends, unless that's off the map or the packet is banded.
  claim if result and conditions.breaking_fraction > 0.0 and not @is_banded {
    @is_low_enough_at(old @position, map, conditions)
      and (not map.contains(@position) or @is_low_enough_at(@position, map, conditions))
  }

  // **Breaking.** It takes the cut of the cell that it ends in.
  claim if result and map.contains(@position) {
    last Packet.take_cut(_, cut) returned _
      and identical(cut, conditions.surf.get(map.cell_at(@position)))
  }

  (from, to) = (@position, @position.plus(course.times(stride.length)))
  if not map.is_clear(from, to, conditions.tide) { return false }

  @position = to
  @heading = @heading.turned(stride.half_turn).turned(stride.half_turn)
  @turning = @turning.after(2.0 * stride.half_turn)
  @reshape_along(stride, course)
  @decay(stride.length, conditions)

  // Water joins the step's two ends, and so it joins the far one to the start.
  proof depth_map.open_water_joins(map, map.cell_at(from), map.cell_at(to), conditions.tide)
  proof depth_map.joins_on(map, start, map.cell_at(from), map.cell_at(to), conditions.tide)

  leg = Leg { from, to, seconds: stride.seconds }.on(map, proof_only(conditions.tide))
  @break_along(leg, map, conditions, start, watch)
  proof depth_map.ends_have_water(map, map.cell_at(from), map.cell_at(to), conditions.tide)
  true
}

// Every leg goes to `watch` by way of this, so that claims can say which are shown.
inline fn show(packet: Packet, leg: Leg, watch: fn(Packet, Leg)) { watch(packet, leg) }
