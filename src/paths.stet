// Laws about a packet's path, which compare two packets. Nothing calls them, and each makes the
// real calls on copies.

part of packet

// Whether two packets differ in nothing but what breaking changes.
spec fn Packet.is_in_step_with(self, other: Packet) -> Bool {
  identical(self, Packet {
    ..other,
    height: @height,
    energy: @energy,
    has_broken: @has_broken,
    kept: @kept,
  })
}

// **Breaking.** The survey relies on this: a packet and its copy take the same step in the same
// time, and run ashore together, however much either has broken or now breaks.
pub fn breaking_keeps_a_step(
  packet: Packet,
  twin: Packet,
  map: DepthMap,
  breaking: Conditions,
  unbreaking: Conditions,
  seconds: F64,
) -> ProofOnly<Bool> {
  proved require packet.is_in_step_with(twin) and identical(breaking.tide, unbreaking.tide)

  claim result

  var real = copy packet, scout = copy twin
  spec start = map.cell_at(real.position)
  proof depth_map.joins_itself(map, start, breaking.tide)
  var real_time = seconds, scout_time = seconds
  real_goes_on = real.move_on(map, breaking, edit real_time, proof_only(start), (_, _) => {})
  scout_goes_on = scout.move_on(map, unbreaking, edit scout_time, proof_only(start), (_, _) => {})
  proof_only(
    real.is_in_step_with(scout)
      and identical(real_time, scout_time)
      and real_goes_on == scout_goes_on
  )
}

// The same is true on the way to the map.
pub fn breaking_keeps_an_approach(
  packet: Packet,
  twin: Packet,
  entry: Vector,
  breaking: Conditions,
  unbreaking: Conditions,
  seconds: F64,
) -> ProofOnly<Bool> {
  proved require packet.is_in_step_with(twin)

  claim result

  var real = copy packet, scout = copy twin
  real_time = real.approach(entry, breaking, seconds)
  scout_time = scout.approach(entry, unbreaking, seconds)
  proof_only(real.is_in_step_with(scout) and identical(real_time, scout_time))
}
