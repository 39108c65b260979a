// Brings a packet across the open ocean, and in over an edge of the map.

part of packet

// Crosses the open ocean toward the map's edge, and returns the time that's left on reaching it.
fn Packet.travel_to_map(edit self, entry: Vector, conditions: Conditions, seconds: F64) -> F64 {
  spec reach = waves.deep_speed(old @period) * seconds

  claim if entry.minus(old @position).length() > reach {
    result == 0.0 and identical(@position, (old @position).plus((old @heading).times(reach)))
  }

  speed = waves.deep_speed(@period)
  gap = entry.minus(@position).length()
  distance = min(gap, speed * seconds)
  @reshape(@width + @widening * distance, @widening, 1.0)
  @decay(distance, conditions)
  if distance < gap {
    @position = @position.plus(@heading.times(distance))
    return 0.0
  }

  @position = entry
  seconds - gap / speed
}

// Brings a packet that has reached an edge of the map in over it, unless it's kept out.
fn Packet.come_in(edit self, edge: Edge, map: DepthMap, conditions: Conditions) -> Bool {
  // **Edges.** With none marked, nothing happens here.
  claim if conditions.open_edges == Edges {} { result and identical(self, old self) }

  // **Edges.** The slope doesn't move a packet, and nothing breaks on it.
  claim identical(@position, old @position) and identical(@period, old @period)
  claim @has_broken == old @has_broken and identical(@kept, old @kept)

  meeting = Meeting { edge, position: @position, heading: @heading, period: @period }
  match edges.inlet(conditions.open_edges, meeting, map, conditions.tide) {
    :unturned => {}
    :over(slope) => @climb(slope, map.bottom_at(@position, conditions.tide))
    :kept_out => return false
  }

  true
}

// Turns and shoals the packet where it is, as if it had come up a slope from deep water.
fn Packet.climb(edit self, slope: Slope, bottom: Bottom) {
  shoaling = waves.shoaling(@period, bottom.depth)
  ratio = shoaling.crest_ratio
  (shoreward, along) = (slope.shoreward, slope.shoreward.left())
  (deep_cosine, deep_sine) = (@heading.dot(shoreward), @heading.dot(along))

  // This is Snell's law. The cosine doesn't round to 0 for swell that barely crosses the contours.
  sine = deep_sine * ratio
  cosine = deep_cosine.hypot(deep_sine * (1.0 - ratio * ratio).sqrt())
  @heading = shoreward.times(cosine).plus(along.times(sine))

  // Rays part as they turn, which lowers the swell.
  parting = cosine / deep_cosine

  // The packet stands for the swell that crosses its own length of the edge. Over a marked edge,
  // that's all that it set out with. Swell that has turned crosses a side more obliquely, so that
  // length takes a narrower strip of it, and less energy.
  stretch = if slope.is_at_side { ratio } else { parting }
  share = stretch / parting
  @energy *= share
  @open_area *= share
  @fanning *= share

  // Where the bottom isn't level, the strip's two sides have been turned by different depths, and
  // so they go on parting or closing. This is by how much in each meter, as a share of the width.
  gradient = bottom.slope.times(shoaling.first_derivative / bottom.depth)
  tangent = sine / cosine
  splay =
    sine * (gradient.dot(along) * (2.0 + tangent * tangent) - gradient.dot(shoreward) * tangent)

  width = @width * parting
  widening = @widening / stretch + width * splay / ratio
  @reshape(width, widening, shoaling.energy_ratio)
}
