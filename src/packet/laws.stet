// Laws about a packet's path, which compare two packets. Nothing calls them, and each makes the
// real calls on copies.

part of packet

// Whether two packets differ in nothing but what breaking changes.
spec fn Packet.is_in_step_with(self, other: Packet) -> Bool {
  identical(self, Packet {
    ..other,
    height: @height,
    energy: @energy,
    has_broken: @has_broken,
    kept: @kept,
  })
}

// **Breaking.** The survey relies on this: a packet and its copy take the same step in the same
// time, and run ashore together, however much either has broken or now breaks.
pub fn breaking_keeps_a_step(
  packet: Packet,
  twin: Packet,
  map: DepthMap,
  breaking: Conditions,
  unbreaking: Conditions,
  seconds: F64,
) -> ProofOnly<Bool> {
  proved require packet.is_in_step_with(twin) and identical(breaking.tide, unbreaking.tide)

  claim result

  var real = copy packet, scout = copy twin
  spec start = map.cell_at(real.position)
  proof depth_map.joins_itself(map, start, breaking.tide)
  var real_time = seconds, scout_time = seconds
  real_goes_on =
    real.plan_and_take_step(map, breaking, edit real_time, proof_only(start), (_, _) => {})
  scout_goes_on =
    scout.plan_and_take_step(map, unbreaking, edit scout_time, proof_only(start), (_, _) => {})
  proof_only(
    real.is_in_step_with(scout)
      and identical(real_time, scout_time)
      and real_goes_on == scout_goes_on
  )
}

// The same is true on the way to the map.
pub fn breaking_keeps_an_approach(
  packet: Packet,
  twin: Packet,
  entry: Vector,
  breaking: Conditions,
  unbreaking: Conditions,
  seconds: F64,
) -> ProofOnly<Bool> {
  proved require packet.is_in_step_with(twin)

  claim result

  var real = copy packet, scout = copy twin
  real_time = real.travel_to_map(entry, breaking, seconds)
  scout_time = scout.travel_to_map(entry, unbreaking, seconds)
  proof_only(real.is_in_step_with(scout) and identical(real_time, scout_time))
}

// And so it is over an edge.
pub fn breaking_keeps_a_turn(
  packet: Packet,
  twin: Packet,
  edge: Edge,
  map: DepthMap,
  breaking: Conditions,
  unbreaking: Conditions,
) -> ProofOnly<Bool> {
  proved require packet.is_in_step_with(twin) and identical(breaking.tide, unbreaking.tide)
  proved require breaking.open_edges == unbreaking.open_edges

  claim result

  var real = copy packet, scout = copy twin
  real_is_in = real.come_in(edge, map, breaking)
  scout_is_in = scout.come_in(edge, map, unbreaking)
  proof_only(real.is_in_step_with(scout) and real_is_in == scout_is_in)
}

// **Periods.** Of two packets that set out together over the open ocean, and don't reach the map in
// the hour, the one whose period is longer by a millisecond or more is over 2 m ahead at its end.
pub fn longer_period_gets_further(
  shorter: Packet,
  longer: Packet,
  map: DepthMap,
  conditions: Conditions,
) -> ProofOnly<Bool> {
  spec from = shorter.position
  spec heading = shorter.heading

  proved require longer.period - shorter.period >= 0.001
  proved require identical(longer.position, from) and identical(longer.heading, heading)
  proved require from.x.abs() <= 1e9 and from.y.abs() <= 1e9
  proved require heading.x.abs() <= 1.001
    and heading.y.abs() <= 1.001
    and 0.99 <= heading.dot(heading) <= 1.01
  proved require not map.contains(from)
  proved require map.entry(from, heading) is some(entry)
    and entry.minus(from).length() > 2810.0 * longer.period

  claim result

  proof longer_reach(shorter.period, longer.period, from, heading)
  var slow = copy shorter, fast = copy longer
  _ = slow.travel(map, conditions, 3600.0, (_, _) => {})
  _ = fast.travel(map, conditions, 3600.0, (_, _) => {})
  proof_only(fast.position.minus(slow.position).dot(heading) > 2.0)
}

proof fn longer_reach(shorter: Period, longer: Period, from: Vector, heading: Vector) {
  require longer - shorter >= 0.001, from.x.abs() <= 1e9, from.y.abs() <= 1e9
  require heading.x.abs() <= 1.001, heading.y.abs() <= 1.001, 0.99 <= heading.dot(heading) <= 1.01

  spec near = waves.deep_speed(shorter) * 3600.0
  spec far = waves.deep_speed(longer) * 3600.0
  spec lead = from.plus(heading.times(far)).minus(from.plus(heading.times(near)))

  claim near < far < 2810.0 * longer
  claim lead.dot(heading) > 2.0

  prove 2.8 <= far - near <= 1e6
  prove (lead.x - heading.x * (far - near)).abs() <= 1e-5
  prove (lead.y - heading.y * (far - near)).abs() <= 1e-5
  prove (lead.dot(heading) - heading.dot(heading) * (far - near)).abs() <= 1e-3
}
