// The packets that are still moving, and the count of what became of the others.

import ./depth_map { DepthMap }
import ./packet { Conditions, Ending, Leg, Packet }
import ./pulse { Source, departure, seconds_per_hour }

// What has become of every packet so far. The last four add up to the first.
pub data Census {
  launched: Int,
  // On its way, over the open ocean or the map, and not yet broken.
  traveling: Int,
  // It grew too high for the depth, or ran into land.
  broken: Int,
  // It fell below the fade height.
  faded: Int,
  // It left the map, or was never going to meet it.
  off_map: Int,
}

pub type Fleet {
  pub readonly packets: List<Packet> = [],
  pub readonly launched: Size = 0,
  ended: Ended = Ended {},
}
  claim @launched == @packets.size + @ended.total()

type Ended { broken: Size = 0, faded: Size = 0, off_map: Size = 0 }

spec fn Ended.total(self) -> Int { @broken + @faded + @off_map }

// A packet that has broken stays broken, however its whitewater ends.
fn Ended.count(edit self, packet: Packet, ending: Ending) {
  match ending {
    :faded if not packet.has_broken => @faded += 1
    :off_map if not packet.has_broken => @off_map += 1
    :ashore | :faded | :off_map => @broken += 1
  }
}

pub fn Fleet.new() -> Fleet { Fleet {} }

// Moves each packet on for an hour.
pub fn Fleet.travel(edit self, map: DepthMap, conditions: Conditions, watch: fn(Packet, Leg)) {
  claim @launched == old @launched

  var kept = 0
  for index in 0..@packets.size {
    invariant @launched == kept + (@packets.size - index) + @ended.total()

    if @packets[index].travel(map, conditions, seconds_per_hour, watch) is some(ending) {
      @ended.count(@packets[index], ending)
    } else {
      @packets[kept] = @packets[index]
      kept += 1
    }
  }

  @packets.truncate(kept)
}

// Launches an hour's packets from a source, and moves each for what's left of that hour.
pub fn Fleet.launch(
  edit self,
  source: Source,
  count: Size,
  map: DepthMap,
  conditions: Conditions,
  watch: fn(Packet, Leg),
) {
  claim @launched == old @launched + count

  for index in 0..count {
    var packet = source.packet(index, count)
    @launched += 1
    match packet.travel(map, conditions, seconds_per_hour - departure(index), watch) {
      some(ending) => @ended.count(packet, ending)
      none => @packets.push(packet)
    }
  }
}

pub fn Fleet.census(self) -> Census {
  claim result.launched == @launched
  claim result.launched == result.traveling + result.broken + result.faded + result.off_map
  claim result.traveling == @packets.count(packet => not packet.has_broken)
  claim result.broken >= 0 and result.faded >= 0 and result.off_map >= 0

  traveling = @packets.count(packet => not packet.has_broken)
  whitewater = @packets.size - traveling
  Census {
    launched: @launched,
    traveling,
    broken: @ended.broken + whitewater,
    faded: @ended.faded,
    off_map: @ended.off_map,
  }
}
