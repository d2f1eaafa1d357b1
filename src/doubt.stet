// What can put swaps in doubt all through a map, so that a repair leaves them alone.
import ./bounds { Bounds }
import ./objects { Checked }
import ./order { Order }

pub type Doubt = outside_park | other_crs | overlap

pub fn Doubt.covers(self, order: Order) -> Bool {
  match self {
    :outside_park | :overlap => order is :weak_swap
    :other_crs => order.is_swap()
  }
}

pub fn Doubt.note(self) -> Text {
  (reason, advice) = match self {
    :outside_park => (
      "part of the map is outside the park, and may be swapped too",
      "correct that part, or widen --bounds, and repair again",
    )
    :other_crs => (
      "the map has a crs that may not be longitude and latitude",
      "convert the map to WGS 84, or remove the crs if it's wrong, and repair again",
    )
    :overlap => (
      "the longitudes and latitudes of --bounds overlap, so a correct position can look swapped",
      "look at each on a map, and swap it by hand, or give bounds that hold it if it's right",
    )
  }

  "some swaps weren't repaired, since {reason}: {advice}"
}

// Takes the check of the original map.
pub fn doubts_about(map: Checked, park: Bounds?) -> List<Doubt> {
  Doubt.all.filter(doubt => match doubt {
    :outside_park => map.problems.any(problem => problem.kind is :outside_park)
    :other_crs => map.has_other_crs
    :overlap => park is some(bounds) and bounds.overlaps_its_reverse()
  })
}
