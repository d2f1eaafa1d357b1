// What can put swaps in doubt all through a map, so that a repair leaves them alone.
import ./objects { Checked }
import ./order { Fault }

pub table Doubt | reason: Str | advice: Str {
  outside_park  | "part of the map is outside the park, and may be swapped too" | "correct that part, or widen --bounds, and repair again"
}

// A swap is weak if only the bounds speak for it.
pub fn Doubt.covers(self, fault: Fault?) -> Bool { fault == :fits_reversed }

pub fn Doubt.note(self) -> Text { "some swaps weren't repaired, since {@reason}: {@advice}" }

// Takes the check of the original map.
pub fn doubts_about(map: Checked) -> List<Doubt> {
  Doubt.all.filter(doubt => match doubt {
    :outside_park => map.problems.any(problem => problem.kind is :outside_park)
  })
}
