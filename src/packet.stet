// A packet of wave energy, which follows a ray across the map. This file says what one is. What
// happens to it is in the parts, starting with packet/travel.stet.

part packet/arrival, packet/breaking, packet/height, packet/laws, packet/travel

import ./conditions { Conditions }
import ./depth_map { Bottom, Cell, DepthMap, Edge }
import ./edges { Edges, Meeting, Slope }
import ./leg { Leg }
import ./ray { Ray, Stride }
import ./surf { Cut }
import ./turning { Turning }
import ./vector { Vector }
import ./waves { Amount, Period }

// A packet as it sets out. It stands for a strip of crests, which widens or narrows as it goes.
pub data Launch {
  storm: Int,
  // The sea's own number for the pulse.
  pulse: Int,
  period: Period,
  position: Vector,
  // The direction that it's going in, whose length is 1.
  heading: Vector,
  // The significant height in deep water.
  height: F64,
  // The area of sea that the strip would cover in deep water.
  area: F64,
  // How much the strip widens in each meter, as a share of its width.
  widening: F64,
  is_banded: Bool = false,
}

pub type Packet {
  pub readonly storm: Int,
  pub readonly pulse: Int,
  pub readonly period: Period,
  pub readonly position: Vector,
  pub readonly heading: Vector,
  // The significant height of the waves in the strip, leaving out any focusing, and any thinning by
  // a band.
  pub readonly height: Amount,
  // Energy is measured as height² × area, so the energies of two packets add up.
  pub readonly energy: Amount,
  // Whether its pulse has several periods or directions. Those draw apart and leave gaps between
  // their strips, so the sea there may be far lower than `height`. Only the survey can tell.
  pub readonly is_banded: Bool,
  // A packet that has broken rolls on as whitewater.
  pub readonly has_broken: Bool = false,
  // The share of its energy that the swell around it has kept since it came into the surf.
  pub readonly kept: Amount = 1.0,
  // The strip's width, as a share of the widest that it has been. It's negative once the strip's
  // sides have crossed.
  width: F64 = 1.0,
  // The change of `width` in each meter, divided by the crests' share of their deep-water speed.
  widening: F64,
  // The shoaling that `height` already allows for.
  energy_ratio: F64 = 1.0,
  // The area that the strip would cover if it had met nothing but deep water, and what each meter
  // adds to that.
  pub readonly open_area: F64,
  fanning: F64,
  turning: Turning = Turning.new(),
}
  // **Land.** Nothing else moves a packet.
  claim every method except [travel, travel_to_map, travel_on_map, plan_and_take_step, take_step] {
    identical(@position, old @position)
  }
  // **Breaking.** A packet that has broken stays broken.
  claim every method {
    if old @has_broken { @has_broken }
  }
  claim every method { @is_banded == old @is_banded }

inline fn Packet.ray(self) -> Ray {
  Ray { period: @period, position: @position, heading: @heading }
}

pub fn Packet.new(launch: Launch) -> Packet {
  Launch { storm, pulse, period, position, heading, height, area, widening, is_banded } = launch
  Packet {
    storm,
    pulse,
    period,
    position,
    heading,
    height,
    energy: height * height * area,
    is_banded,
    widening,
    open_area: area,
    fanning: area * widening,
  }
}

// The height that it would have if the bottom had never shoaled, focused or widened it.
pub fn Packet.deep_height(self) -> F64 { (@energy / @open_area).sqrt() }

// A low strip isn't enough. Those that an uneven bottom has widened overlap, and together they're
// as high as ever.
fn Packet.has_faded(self, conditions: Conditions) -> Bool {
  @height < conditions.fade_height and @deep_height() < conditions.fade_height
}

// The area of sea that the strip counts as covering now.
pub fn Packet.area(self) -> F64 { @energy / @height / @height }

// Its speed in the water that `height` allows for.
pub fn Packet.speed(self) -> F64 { waves.deep_speed(@period) * @energy_ratio }
