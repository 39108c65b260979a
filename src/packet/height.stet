// How a packet's height follows the width of its strip, its speed and the distance that it has
// come.

part of packet

// Widens or narrows the strip over a step. This is dynamic ray tracing: where the crests' speed
// curves from one side of the strip to the other, the bottom acts as a lens.
inline fn Packet.reshape_along(edit self, stride: Stride, course: Vector) {
  Stride { length, shoaling, .. } = stride
  half = length * 0.5 * shoaling.crest_ratio
  halfway = @width + @widening * half
  widening = @widening - stride.lens(course) / shoaling.crest_ratio * halfway * length
  @reshape(halfway + widening * half, widening, shoaling.energy_ratio)
}

// An uneven floor widens a strip exponentially, so its area would overflow. It stops at this, which
// is far more than any storm's fan can cover.
const max_area = 1e30

// The same energy makes lower waves in a wider strip, and higher ones when it has slowed down.
//
// A strip counts as the widest that it has been. After any steep slope, its sides may cross where
// the sea is no higher, so focusing is left to the survey, which sees the strips crowd together.
fn Packet.reshape(edit self, width: F64, widening: F64, energy_ratio: F64) {
  widest = max(width.abs(), 1.0)
  growth = (@energy_ratio / (energy_ratio * widest)).sqrt()
  @height = max(@height * growth, (@energy / max_area).sqrt())
  @energy_ratio = energy_ratio
  @width = width / widest
  @widening = widening / widest
}

// What distance alone does to a packet.
fn Packet.decay(edit self, distance: F64, conditions: Conditions) {
  @open_area += @fanning * distance
  height_ratio = (-distance / conditions.halving_distance).exp2()
  @height *= height_ratio
  @energy *= height_ratio * height_ratio
}
