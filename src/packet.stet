// A packet of wave energy, which follows a ray across the map.

part paths

import ./conditions { Conditions }
import ./depth_map { Bottom, Cell, DepthMap, Edge }
import ./edges { Edges, Meeting, Slope }
import ./leg { Leg }
import ./ray { Ray, Stride }
import ./surf { Cut }
import ./turning { Turning }
import ./vector { Vector }
import ./waves { Amount, Period }

// A packet as it sets out. It stands for a strip of crests, which widens or narrows as it goes.
pub data Launch {
  storm: Int,
  // The sea's own number for the pulse.
  pulse: Int,
  period: Period,
  position: Vector,
  // The direction that it's going in, whose length is 1.
  heading: Vector,
  // The significant height in deep water.
  height: F64,
  // The area of sea that the strip would cover in deep water.
  area: F64,
  // How much the strip widens in each meter, as a share of its width.
  widening: F64,
  is_banded: Bool = false,
}

pub type Packet {
  pub readonly storm: Int,
  pub readonly pulse: Int,
  pub readonly period: Period,
  pub readonly position: Vector,
  pub readonly heading: Vector,
  // The significant height of the waves in the strip, leaving out any focusing, and any thinning by
  // a band.
  pub readonly height: Amount,
  // Energy is measured as height² × area, so the energies of two packets add up.
  pub readonly energy: Amount,
  // Whether its pulse has several periods or directions. Those draw apart and leave gaps between
  // their strips, so the sea there may be far lower than `height`. Only the survey can tell.
  pub readonly is_banded: Bool,
  // A packet that has broken rolls on as whitewater.
  pub readonly has_broken: Bool = false,
  // The share of its energy that the swell around it has kept since it came into the surf.
  pub readonly kept: Amount = 1.0,
  // The strip's width, as a share of the widest that it has been. It's negative once the strip's
  // sides have crossed.
  width: F64 = 1.0,
  // The change of `width` in each meter, divided by the crests' share of their deep-water speed.
  widening: F64,
  // The shoaling that `height` already allows for.
  energy_ratio: F64 = 1.0,
  // The area that the strip would cover if it had met nothing but deep water, and what each meter
  // adds to that.
  pub readonly open_area: F64,
  fanning: F64,
  turning: Turning = Turning.new(),
}
  // **Land.** Nothing else moves a packet.
  claim every method except [travel, approach, cross, move_on, step, advance] {
    identical(@position, old @position)
  }
  // **Breaking.** A packet that has broken stays broken.
  claim every method {
    if old @has_broken { @has_broken }
  }
  claim every method { @is_banded == old @is_banded }

inline fn Packet.ray(self) -> Ray {
  Ray { period: @period, position: @position, heading: @heading }
}

// Why a packet goes no further.
pub type Ending = ashore | faded | trapped | off_map | kept_out

// Whether a packet is in the state that its ending says.
pub spec fn Packet.fits(self, ending: Ending?, map: DepthMap, conditions: Conditions) -> Bool {
  match ending {
    some(:off_map) => not map.contains(@position)
    some(:faded) => @height < conditions.fade_height and @deep_height() < conditions.fade_height
    some(:trapped) => @turning.turns_back >= 3
    some(:kept_out) => edges.has_sides(conditions.open_edges)
    some(:ashore) => true
    none => true
  }
}

pub fn Packet.new(launch: Launch) -> Packet {
  Launch { storm, pulse, period, position, heading, height, area, widening, is_banded } = launch
  Packet {
    storm,
    pulse,
    period,
    position,
    heading,
    height,
    energy: height * height * area,
    is_banded,
    widening,
    open_area: area,
    fanning: area * widening,
  }
}

// The height that it would have if the bottom had never shoaled, focused or scattered it.
pub fn Packet.deep_height(self) -> F64 { (@energy / @open_area).sqrt() }

// A low strip isn't enough. Those that an uneven bottom has widened overlap, and together they're
// as high as ever.
fn Packet.has_faded(self, conditions: Conditions) -> Bool {
  @height < conditions.fade_height and @deep_height() < conditions.fade_height
}

// The area of sea that the strip counts as covering now.
pub fn Packet.area(self) -> F64 { @energy / @height / @height }

// Its speed in the water that `height` allows for.
pub fn Packet.speed(self) -> F64 { waves.deep_speed(@period) * @energy_ratio }

// Moves the packet on for a time, or until it ends, and shows `watch` each leg of its path on
// the map.
pub fn Packet.travel(
  edit self,
  map: DepthMap,
  conditions: Conditions,
  seconds: F64,
  watch: fn(Packet, Leg),
) -> Ending? {
  // **Land.** It only moves without looking for land while it's off the map.
  claim if map.contains(old @position) { Packet.approach never called }

  // **Land.** From there on, water joins the place where it started to each leg that's shown, and
  // to the place where it stops.
  spec start = map.cell_at(old @position)

  claim if map.contains(old @position) { map.joins(start, map.cell_at(@position), conditions.tide) }
  claim before show(_, shown, _) {
    if map.contains(old @position) { shown.is_reached_from(start, map, conditions.tide) }
  }

  // **Counting.** A packet only ends for the reason that's given, and one that has faded ends.
  claim @fits(result, map, conditions)
  claim if result == :ashore { Packet.step returned false }
  claim if result is none and seconds > 0.0 { not @has_faded(conditions) }

  // **Banks.** None goes on once it has turned back three times.
  claim if result is none and (old @turning).turns_back < 3 { @turning.turns_back < 3 }

  var remaining = seconds
  if not map.contains(@position) {
    entry = map.entry(@position, @heading) else return :off_map
    outside = @position
    remaining = @approach(entry, conditions, seconds)
    if map.contains(@position) and not @has_faded(conditions) {
      if not @come_in(map.entry_edge(outside, @heading), map, conditions) { return :kept_out }
    }

    if @has_faded(conditions) { return :faded }
  }

  @cross(map, conditions, remaining, watch)
}

// The part of `travel` that's on the map, from the packet's place there or its way in at the edge.
fn Packet.cross(
  edit self,
  map: DepthMap,
  conditions: Conditions,
  seconds: F64,
  watch: fn(Packet, Leg),
) -> Ending? {
  spec start = map.cell_at(old @position)

  claim map.joins(start, map.cell_at(@position), conditions.tide)
  claim before show(_, shown, _) { shown.is_reached_from(start, map, conditions.tide) }
  claim if seconds == 0.0 { identical(self, old self) }
  claim @fits(result, map, conditions)
  claim if result == :ashore { Packet.step returned false }
  claim if result is none and (seconds > 0.0 or not (old self).has_faded(conditions)) {
    not @has_faded(conditions)
  }

  claim if result is none and (old @turning).turns_back < 3 { @turning.turns_back < 3 }

  var remaining = seconds
  while remaining > 0.0 {
    if not @move_on(map, conditions, edit remaining, proof_only(start), watch) { return :ashore }
    if not map.contains(@position) { return :off_map }
    if @has_faded(conditions) { return :faded }
    if @turning.is_trapped() { return :trapped }
  }

  none
}

// Takes the next step, or as much of it as land leaves room for, and takes its time from
// `remaining`. Returns false if the packet has run ashore.
inline fn Packet.move_on(
  edit self,
  map: DepthMap,
  conditions: Conditions,
  edit remaining: F64,
  start: ProofOnly<Cell>,
  watch: fn(Packet, Leg),
) -> Bool {
  proved require map.joins(start, map.cell_at(@position), conditions.tide)

  claim map.joins(start, map.cell_at(@position), conditions.tide)
  claim result or Packet.step returned false

  // **Periods.** The time that's used up is that of the step that was taken.
  claim before Packet.step(stride: taken) { taken.keeps_pace(old @period) }
  claim if result {
    last Packet.step(stride: taken) returned true
      and identical(remaining, old remaining - taken.seconds)
  }

  claim before show(_, shown, _) { shown.is_reached_from(start, map, conditions.tide) }

  var stride = @ray().plan(map, conditions.tide, remaining)
  course = @heading.turned(stride.half_turn)
  if not @step(map, conditions, stride, course, start, watch) {
    // A step may be far wider than a spot, so the water before the land has to be crossed too.
    clear = map.clearance(@position, course, stride.length, conditions.tide)
    stride = @ray().stride(map, conditions.tide, clear.length, remaining)
    has_moved = @step(map, conditions, stride, course, start, watch)
    if not has_moved or (clear.is_shore and stride.seconds < remaining) { return false }
  }

  remaining -= stride.seconds
  true
}

// Every leg goes to `watch` by way of this, so that claims can say which are shown.
inline fn show(packet: Packet, leg: Leg, watch: fn(Packet, Leg)) { watch(packet, leg) }

// Crosses the open ocean toward the map's edge, and returns the time that's left on reaching it.
fn Packet.approach(edit self, entry: Vector, conditions: Conditions, seconds: F64) -> F64 {
  spec reach = waves.deep_speed(old @period) * seconds

  claim if entry.minus(old @position).length() > reach {
    result == 0.0 and identical(@position, (old @position).plus((old @heading).times(reach)))
  }

  speed = waves.deep_speed(@period)
  gap = entry.minus(@position).length()
  distance = min(gap, speed * seconds)
  @reshape(Strip { width: @width + @widening * distance, widening: @widening }, 1.0)
  @decay(distance, conditions)
  if distance < gap {
    @position = @position.plus(@heading.times(distance))
    return 0.0
  }

  @position = entry
  seconds - gap / speed
}

// Brings a packet that has reached an edge of the map in over it, unless it's kept out.
fn Packet.come_in(edit self, edge: Edge, map: DepthMap, conditions: Conditions) -> Bool {
  // **Edges.** With none marked, nothing happens here.
  claim if conditions.open_edges == Edges {} { result and identical(self, old self) }

  // **Edges.** The slope doesn't move a packet, and nothing breaks on it.
  claim identical(@position, old @position) and identical(@period, old @period)
  claim @has_broken == old @has_broken and identical(@kept, old @kept)

  meeting = Meeting { edge, position: @position, heading: @heading, period: @period }
  match edges.inlet(conditions.open_edges, meeting, map, conditions.tide) {
    :unturned => {}
    :over(slope) => @climb(slope, map.bottom_at(@position, conditions.tide))
    :kept_out => return false
  }

  true
}

// Turns and shoals the packet where it is, as if it had come up a slope from deep water.
fn Packet.climb(edit self, slope: Slope, bottom: Bottom) {
  shoaling = waves.shoaling(@period, bottom.depth)
  ratio = shoaling.crest_ratio
  (shoreward, along) = (slope.shoreward, slope.shoreward.left())
  (deep_cosine, deep_sine) = (@heading.dot(shoreward), @heading.dot(along))

  // This is Snell's law. The cosine doesn't round to 0 for swell that barely crosses the contours.
  sine = deep_sine * ratio
  cosine = deep_cosine.hypot(deep_sine * (1.0 - ratio * ratio).sqrt())
  @heading = shoreward.times(cosine).plus(along.times(sine))

  // Rays part as they turn, which lowers the swell.
  parting = cosine / deep_cosine

  // The packet stands for the swell that crosses its own length of the edge. Over a marked edge,
  // that's all that it set out with. Swell that has turned crosses a side more obliquely, so that
  // length takes a narrower strip of it, and less energy.
  stretch = if slope.is_at_side { ratio } else { parting }
  share = stretch / parting
  @energy *= share
  @open_area *= share
  @fanning *= share

  // Where the bottom isn't level, the strip's two sides have been turned by different depths, and
  // so they go on parting or closing. This is by how much in each meter, as a share of the width.
  gradient = bottom.slope.times(shoaling.first_derivative / bottom.depth)
  tangent = sine / cosine
  splay =
    sine * (gradient.dot(along) * (2.0 + tangent * tangent) - gradient.dot(shoreward) * tangent)

  width = @width * parting
  widening = @widening / stretch + width * splay / ratio
  @reshape(Strip { width, widening }, shoaling.energy_ratio)
}

// Takes a step along a course and shows it to `watch`, unless land is in the way. This is the only
// way that a packet moves on the map.
fn Packet.step(
  edit self,
  map: DepthMap,
  conditions: Conditions,
  stride: Stride,
  course: Vector,
  start: ProofOnly<Cell>,
  watch: fn(Packet, Leg),
) -> Bool {
  proved require map.joins(start, map.cell_at(@position), conditions.tide)

  // **Land.** No cell that the step spans is land.
  claim if result {
    map.has_no_land(map.cell_at(old @position), map.cell_at(@position), conditions.tide)
  } else {
    identical(self, old self)
  }

  claim map.joins(start, map.cell_at(@position), conditions.tide)
  claim before show(_, shown, _) { shown.is_reached_from(start, map, conditions.tide) }

  // **Land.** Nothing but land stops it.
  spec target = (old @position).plus(course.times(stride.length))

  claim if result { identical(@position, target) }
  claim if result {
    identical(@heading, (old @heading).turned(stride.half_turn).turned(stride.half_turn))
  }

  claim identical(@period, old @period)
  claim result == map.has_no_land(map.cell_at(old @position), map.cell_at(target), conditions.tide)

  // **Breaking.** The packet is left no higher than the fraction of the depth, tide included, both
  // where it started and where it ends, unless that's off the map or the packet is banded.
  claim if result and conditions.breaking_fraction > 0.0 and not @is_banded {
    @is_low_enough_at(old @position, map, conditions)
      and (not map.contains(@position) or @is_low_enough_at(@position, map, conditions))
  }

  // **Breaking.** It takes the cut of the cell that it ends in.
  claim if result and map.contains(@position) {
    last Packet.take_cut(_, cut) returned _
      and identical(cut, conditions.surf.get(map.cell_at(@position)))
  }

  from = @position
  if not @advance(map, conditions.tide, stride, course) { return false }

  // Water joins the step's two ends, and so it joins the far one to the start.
  proof depth_map.open_water_joins(map, map.cell_at(from), map.cell_at(@position), conditions.tide)
  proof depth_map.joins_on(map, start, map.cell_at(from), map.cell_at(@position), conditions.tide)
  @decay(stride.length, conditions)

  leg = Leg { from, to: @position, seconds: stride.seconds }.on(map, proof_only(conditions.tide))
  @break_along(leg, map, conditions, start, watch)
  proof depth_map.ends_have_water(map, map.cell_at(from), map.cell_at(@position), conditions.tide)
  true
}

// Breaks the packet in each cell of the leg that it has just traveled, and shows that to `watch`.
fn Packet.break_along(
  edit self,
  leg: Leg,
  map: DepthMap,
  conditions: Conditions,
  start: ProofOnly<Cell>,
  watch: fn(Packet, Leg),
) {
  proved require leg.is_reached_from(start, map, conditions.tide)

  claim @is_in_step_with(old self)
  claim before show(_, shown, _) { shown.is_reached_from(start, map, conditions.tide) }
  claim not @is_too_high_in(map.cell_at(leg.from), map, conditions)
  claim not @is_too_high_in(map.cell_at(leg.to), map, conditions)
  claim if map.cut_corner(leg.from, leg.to) is some(corner) {
    not @is_too_high_in(corner, map, conditions)
  }

  claim last Packet.take_cut(_, cut) returned _
    and identical(cut, conditions.surf.get(map.cell_at(leg.to)))

  var rest = leg
  (first, last) = (map.cell_at(leg.from), map.cell_at(leg.to))
  if first != last { @break_in(first, map, conditions, edit rest, start, watch) }
  if map.cut_corner(leg.from, leg.to) is some(corner) {
    @break_in(corner, map, conditions, edit rest, start, watch)
  }

  @break_in(last, map, conditions, edit rest, start, watch)
  show(self, rest, watch)
}

spec fn Packet.is_low_enough_at(
  self,
  point: Vector,
  map: DepthMap,
  conditions: Conditions,
) -> Bool {
  Cell { column, row } = map.cell_at(point)
  map.depths.get(row * map.columns + column) is some(depth)
    and @height <= conditions.breaking_fraction * (depth + conditions.tide)
}

spec fn Packet.is_too_high_in(self, cell: Cell, map: DepthMap, conditions: Conditions) -> Bool {
  not @is_banded and @height > conditions.breaking_fraction * map.water(cell, conditions.tide)
}

// Breaks the packet if a cell on its leg is too shallow, for all the swell there or for this packet
// alone. It's whole until it gets there, so `watch` is then shown the part of the leg that comes
// before, and `leg` is left with the rest.
inline fn Packet.break_in(
  edit self,
  cell: Cell,
  map: DepthMap,
  conditions: Conditions,
  edit leg: Leg,
  start: ProofOnly<Cell>,
  watch: fn(Packet, Leg),
) {
  proved require leg.is_reached_from(start, map, conditions.tide)

  claim leg.is_reached_from(start, map, conditions.tide)
  claim @is_in_step_with(old self)
  claim before show(_, shown, _) { shown.is_reached_from(start, map, conditions.tide) }
  claim not @is_too_high_in(cell, map, conditions)
  claim @height <= old @height
  claim last Packet.take_cut(_, taken) returned _ and identical(taken, conditions.surf.get(cell))

  // Most steps break nothing, and needn't pay for a copy of the packet.
  (cut, water) = (conditions.surf.get(cell), map.water(cell, conditions.tide))
  if @kept <= cut.most and @height <= conditions.breaking_fraction * water {
    @take_cut(cut)
    return
  }

  arriving = self

  // The shared cut comes first, or a storm that's too high by itself would lose more than the rest.
  @take_cut(cut)
  @limit_height(water, conditions)
  if @energy < arriving.energy {
    share = map.share_before(cell, leg.from, leg.to)
    before = leg.up_to(share)
    proof depth_map.between_is_open(map, leg.from, leg.to, before.to, conditions.tide)
    if share > 0.0 { show(arriving, before, watch) }
    leg = Leg { ..leg, from: before.to, seconds: leg.seconds - before.seconds }
  }
}

fn Packet.advance(edit self, map: DepthMap, tide: F64, stride: Stride, course: Vector) -> Bool {
  target = @position.plus(course.times(stride.length))
  if not map.is_clear(@position, target, tide) { return false }

  @position = target
  @heading = @heading.turned(stride.half_turn).turned(stride.half_turn)
  @turning = @turning.after(2.0 * stride.half_turn)
  @reshape(@width_after(stride, course), stride.shoaling.energy_ratio)
  true
}

// Returns the strip's width and widening after a step. This is dynamic ray tracing: where the
// crests' speed curves from one side of the strip to the other, the bottom acts as a lens.
fn Packet.width_after(self, stride: Stride, course: Vector) -> Strip {
  Stride { length, shoaling, .. } = stride
  half = length * 0.5 * shoaling.crest_ratio
  halfway = @width + @widening * half
  widening = @widening - stride.lens(course) / shoaling.crest_ratio * halfway * length
  Strip { width: halfway + widening * half, widening }
}

data Strip { width: F64, widening: F64 }

// An uneven floor widens a strip exponentially, so its area would overflow. It stops at this, which
// is far more than any storm's fan can cover.
const max_area = 1e30

// The same energy makes lower waves in a wider strip, and higher ones when it has slowed down.
//
// A strip counts as the widest that it has been. After any steep slope, its sides may cross where
// the sea is no higher, so focusing is left to the survey, which sees the strips crowd together.
fn Packet.reshape(edit self, strip: Strip, energy_ratio: F64) {
  widest = max(strip.width.abs(), 1.0)
  growth = (@energy_ratio / (energy_ratio * widest)).sqrt()
  @height = max(@height * growth, (@energy / max_area).sqrt())
  @energy_ratio = energy_ratio
  @width = strip.width / widest
  @widening = strip.widening / widest
}

// What distance alone does to a packet.
fn Packet.decay(edit self, distance: F64, conditions: Conditions) {
  @open_area += @fanning * distance
  kept = (-distance / conditions.halving_distance).exp2()
  @height *= kept
  @energy *= kept * kept
}

// Breaks the packet if the swell in its cell has to lose more than the packet has lost so far.
fn Packet.take_cut(edit self, cut: Cut) {
  spec is_cut = old @kept > cut.most

  claim @has_broken or identical(self, Packet { ..old self, kept: cut.kept })
  claim if not is_cut { identical(self, Packet { ..old self, kept: cut.kept }) }
  claim if is_cut and cut.most / old @kept < 1.0 {
    @has_broken and @energy == old @energy * (cut.most / old @kept)
  }

  claim @kept == cut.kept
  claim @height <= old @height

  share = cut.leaves(@kept)
  if share < 1.0 {
    @energy *= share
    @height *= share.sqrt()
    @has_broken = true
  }

  @kept = cut.kept
}

// Breaks the packet if it's too high for this much water. It then loses the energy that won't fit.
// A banded packet has no height of its own to break by.
fn Packet.limit_height(edit self, water: F64, conditions: Conditions) {
  spec is_too_high = not old @is_banded and old @height > conditions.breaking_fraction * water

  claim @has_broken == (old @has_broken or is_too_high)
  claim if is_too_high {
    @height == conditions.breaking_fraction * water
  } else {
    identical(self, old self)
  }

  limit = conditions.breaking_fraction * water
  if @height > limit and not @is_banded {
    kept = limit / @height
    @energy *= kept * kept
    @height = limit
    @has_broken = true
  }
}
