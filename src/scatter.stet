// Aims a pulse's scatter at the map. Only the rays that meet the map are given packets, and they
// carry just the swell that's sent along those rays.

part of pulse

data Scatter {
  // In radians, counterclockwise from the ray that a place sends most swell along.
  angles: Triangle,
  far_corner: Vector,
}

// How a scatter's packets are shared along the part of the front that faces the map.
data Aim {
  scatter: Scatter,
  // The running total of what each equal stretch of it sends toward the map, starting with 0.
  // Places get packets in proportion, so that all carry about the same energy.
  totals: List<F64>,
  // Whether each comb fans out from one place. Otherwise it runs along the front, in one direction.
  is_fanned: Bool,
}

// The least and the greatest angle at which a ray from a place would meet the map.
fn Scatter.view(self, front: Front, place: F64) -> (F64, F64) {
  from = front.point_at(place)
  nearest = Vector { x: from.x.clamp(0.0, @far_corner.x), y: from.y.clamp(0.0, @far_corner.y) }
  if nearest == from { return (-pi, pi) }

  // All of the map is within a quarter turn of its nearest point, so these angles can't wrap.
  toward = nearest.minus(from)
  var right = 0.0, left = 0.0
  for corner in corners_of(@far_corner) {
    angle = toward.angle_to(corner.minus(from))
    (right, left) = (min(right, angle), max(left, angle))
  }

  bearing = front.forward.angle_to(toward) - (place * front.fan).atan()
  (bearing + right, bearing + left)
}

// The part of the front that scatters swell onto the map, or none if no part does. Before it, the
// map is to the left of every ray, and after it, to the right.
fn Scatter.places_facing(self, front: Front) -> (F64, F64)? {
  first = first_place_where(place => @view(front, place).0 < @angles.high)
  last = first_place_where(place => @view(front, place).1 <= @angles.low)
  if first < last { (first, last) } else { none }
}

// Bisects a front for the place from which something holds. It's the left end if it never does.
fn first_place_where(holds: fn(F64) -> Bool) -> F64 {
  var low = -1.0, high = 1.0
  for _ in 0..60 {
    middle = (low + high) / 2.0
    if holds(middle) { high = middle } else { low = middle }
  }

  high
}

// The shares of a place's swell that go to the right of the map, and onto it.
fn Scatter.shares(self, front: Front, place: F64) -> (F64, F64) {
  (right, left) = @view(front, place)
  missed = @angles.share_below(right)
  (missed, @angles.share_below(left) - missed)
}

const stretches = 64

// A pulse that misses the map sends it nothing, and its packets still need places.
const min_weight = 1e-30

fn Aim.new(scatter: Scatter, front: Front, first_place: F64, last_place: F64) -> Aim {
  var totals: List<F64> = [0.0]
  for stretch in 0..stretches {
    place = partway(first_place, last_place, (F64(stretch) + 0.5) / F64(stretches))
    totals.push(totals[stretch] + max(scatter.shares(front, place).1, min_weight))
  }

  // A comb has to sweep across the map. From a distant front or a narrow one, only a fan does. But
  // near a wide front, fans would leave gaps between them, and each would be too high at its
  // source.
  corners = corners_of(scatter.far_corner)
  (nearest, furthest) = front.extent(corners, front.forward)
  (right, left) = front.extent(corners, front.forward.left())
  (map_width, front_width) = (left - right, 2.0 * front.half_width)
  fan_angle = scatter.angles.high - scatter.angles.low
  is_distant = fan_angle * nearest > min(map_width, front_width) / 2.0
  is_narrow = front_width < min(map_width, fan_angle * furthest) / 10.0
  Aim { scatter, totals, is_fanned: is_distant or is_narrow }
}

// How far along the facing part of the front a share of the packets has left, and how much further
// apart they are there than if they were evenly spaced.
fn Aim.progress_at(self, share: F64) -> (F64, F64) {
  whole = @totals[stretches]
  stretch = @totals.partition_point(total => total <= share * whole) - 1
  weight = @totals[stretch + 1] - @totals[stretch]
  within = (share * whole - @totals[stretch]) / weight
  ((F64(stretch) + within) / F64(stretches), whole / F64(stretches) / weight)
}

fn Source.scattered_strip(self, aim: Aim, tooth: Tooth, count: Int) -> Strip {
  (place_share, angle_share) = if aim.is_fanned {
    (tooth.across, tooth.along)
  } else {
    (tooth.along, tooth.across)
  }

  (progress, spacing) = aim.progress_at(place_share)
  place = partway(@first_place, @last_place, progress)
  share = (@last_place - @first_place) / F64(count) * spacing
  strip = @front.strip(place, share)

  // If none of this place's swell is bound for the map, any ray will miss.
  (missed, aimed) = aim.scatter.shares(@front, place)
  if aimed <= 0.0 { return strip }

  // It keeps the widening that it would have with no scatter, so that it's no nearer to fading.
  heading = strip.heading.rotated(aim.scatter.angles.value_at(missed + aimed * angle_share))
  width = share * @front.half_width * heading.dot(@front.forward) * aimed
  Strip { ..strip, heading, width }
}
