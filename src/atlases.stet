// Builds each distance map just once, however many walkers need it in a step.

import ./floor { Floor }
import ./geometry { Area }
import ./routes { DistanceMap }

// The maps of `floor` that have been built so far, by goal and span.
pub data Atlas { floor: read Floor, maps: Map<(Area, Int), Frozen<DistanceMap>> = Map() }

pub spec fn Atlas.fits_its_floor(self) -> Bool {
  every key, map in @maps { map.goal == key.0 and map.span == key.1 and map.fits(@floor) }
}

// Returns this floor's map for the same goal and span as another.
pub fn Atlas.like(edit self, other: Frozen<DistanceMap>) -> Frozen<DistanceMap> {
  claim if (old self).fits_its_floor() {
    @fits_its_floor()
      and result.fits(@floor)
      and result.goal == other.goal
      and result.span == other.span
  }

  @maps.get_or_insert_by((other.goal, other.span), () => {
    Frozen.of(DistanceMap.new(@floor, other.goal, other.span))
  })
}

// The maps for walkers who may cross some closing doors, by goal, span and those doors. `standing`
// has walls for all the doors that aren't open, and `floor` has none.
pub data DoorwayAtlas {
  floor: read Floor,
  standing: read Floor,
  maps: Map<(Area, Int, List<Area>), Frozen<DistanceMap>> = Map(),
}

pub spec fn DoorwayAtlas.fits_its_floor(self) -> Bool {
  every key, map in @maps { map.goal == key.0 and map.span == key.1 and map.fits(@floor) }
}

// Returns a map of the standing floor, with a way through the doors in `doorway`.
pub fn DoorwayAtlas.through(
  edit self,
  base: Frozen<DistanceMap>,
  doorway: List<Area>,
) -> Frozen<DistanceMap> {
  claim if (old self).fits_its_floor() and base.fits(@floor) {
    @fits_its_floor()
      and result.fits(@floor)
      and result.goal == base.goal
      and result.span == base.span
  }

  @maps.get_or_insert_by((base.goal, base.span, doorway), () => {
    Frozen.of(base.through(doorway, @floor, @standing))
  })
}
