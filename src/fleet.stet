// The packets that are still moving, and the count of what became of the others.

import ./conditions { Conditions }
import ./depth_map { DepthMap }
import ./leg { Leg }
import ./packet { Ending, Packet }
import ./pulse { Source, seconds_per_hour }

// What has become of every packet so far. The last four add up to the first.
pub data Census {
  launched: Int,
  // On its way, over the open ocean or the map, and not yet broken.
  traveling: Int,
  // It grew too high for the depth, or ran into land.
  broken: Int,
  // It fell below the fade height, or kept going round, as on a bank.
  faded: Int,
  // It left the map, was never going to meet it, or was kept out at a side or the landward edge.
  off_map: Int,
}

// No packet has left the counts of broken, faded and off the map.
pub spec fn Census.follows(self, before: Census) -> Bool {
  @broken >= before.broken and @faded >= before.faded and @off_map >= before.off_map
}

pub type Fleet {
  pub readonly packets: List<Packet> = [],
  pub readonly launched: Size = 0,
  ended: Ended = Ended {},
}
  claim @launched == @packets.size + @ended.total()
  // **Counting.** A packet that's counted as broken, faded or off the map stays so.
  claim every method {
    @broken() >= (old self).broken()
      and @faded() >= (old self).faded()
      and @off_map() >= (old self).off_map()
  }

// Whitewater is counted as broken while it's still moving.
pub spec fn Fleet.broken(self) -> Int { @ended.broken + whitewater(@packets) }
pub spec fn Fleet.faded(self) -> Int { @ended.faded }
pub spec fn Fleet.off_map(self) -> Int { @ended.off_map }

spec fn whitewater(packets: [Packet]) -> Int { packets.count(packet => packet.has_broken) }

type Ended { broken: Size = 0, faded: Size = 0, off_map: Size = 0 }

spec fn Ended.total(self) -> Int { @broken + @faded + @off_map }

// A packet that has broken stays broken, however its whitewater ends.
fn Ended.count(edit self, packet: Packet, ending: Ending) {
  spec is_broken = packet.has_broken or ending == :ashore

  claim @broken == old @broken + if is_broken { 1 } else { 0 }
  claim @faded == old @faded + if not is_broken and ending is :faded | :trapped { 1 } else { 0 }
  claim @off_map
    == old @off_map + if not is_broken and ending is :off_map | :kept_out { 1 } else { 0 }

  match ending {
    :faded | :trapped if not packet.has_broken => @faded += 1
    :off_map | :kept_out if not packet.has_broken => @off_map += 1
    :ashore | :faded | :trapped | :off_map | :kept_out => @broken += 1
  }
}

pub fn Fleet.new() -> Fleet { Fleet {} }

// Moves each packet on for an hour.
pub fn Fleet.travel(edit self, map: DepthMap, conditions: Conditions, watch: fn(Packet, Leg)) {
  claim @launched == old @launched
  claim Packet.travel.calls.size == (old @packets).size
  claim before Packet.travel(seconds: seconds) { seconds == 3600.0 }
  claim before Ended.count(_, moved, ending) { moved.fits(ending, map, conditions) }

  var moving = 0
  for index in 0..@packets.size {
    invariant @launched == moving + (@packets.size - index) + @ended.total()
    invariant Packet.travel.calls.size == index
    invariant moving <= index and @packets.size == (old @packets).size
    invariant every later in index..@packets.size {
      @packets[later].has_broken == (old @packets)[later].has_broken
    }

    invariant @ended.broken + whitewater(@packets[..moving])
      >= old @ended.broken + whitewater((old @packets)[..index])

    if @packets[index].travel(map, conditions, seconds_per_hour, watch) is some(ending) {
      @ended.count(@packets[index], ending)
    } else {
      @packets[moving] = @packets[index]
      moving += 1
    }
  }

  @packets.truncate(moving)
}

// Launches an hour's packets from a source, and moves each for what's left of that hour.
pub fn Fleet.launch(
  edit self,
  source: Source,
  count: Size,
  map: DepthMap,
  conditions: Conditions,
  watch: fn(Packet, Leg),
) {
  claim @launched == old @launched + count
  claim before Ended.count(_, moved, ending) { moved.fits(ending, map, conditions) }

  for index in 0..count {
    var departure = source.departure(index, count)
    @launched += 1
    match departure.packet.travel(map, conditions, departure.seconds_left, watch) {
      some(ending) => @ended.count(departure.packet, ending)
      none => @packets.push(departure.packet)
    }
  }
}

pub fn Fleet.census(self) -> Census {
  claim result.launched == @launched
  claim result.launched == result.traveling + result.broken + result.faded + result.off_map
  claim result.traveling == @packets.count(packet => not packet.has_broken)
  claim result.broken == @broken() and result.faded == @faded() and result.off_map == @off_map()
  claim result.broken >= 0 and result.faded >= 0 and result.off_map >= 0

  traveling = @packets.count(packet => not packet.has_broken)
  whitewater = @packets.size - traveling
  Census {
    launched: @launched,
    traveling,
    broken: @ended.broken + whitewater,
    faded: @ended.faded,
    off_map: @ended.off_map,
  }
}
