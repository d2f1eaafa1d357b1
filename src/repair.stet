// Takes a file's bytes to those of its repaired copy.
import ./anatomy { parts_in }
import ./bounds { Bounds }
import ./doubt { Doubt, doubts_about }
import ./listing { Listing, Tally }
import ./marks { marks_due, marks_keep_kind }
import ./mend { groups_of, mend }
import ./objects
import ./rewrite { Writer }
import ./source { Source }

// `doubts` has just those that cover one of the map's swaps.
pub data Repaired { bytes: List<u8>, listing: Listing, doubts: List<Doubt> }

// Returns none if the file isn't JSON.
pub fn repair(file: [u8], park: Bounds? = none) -> Repaired? {
  claim (result is none) == (Source.new(file).read_tree() fails _)

  // Each geometry is mended with the doubts about the whole of the original map.
  claim before mend(_, _, bounds, given) {
    bounds == park
      and last Source.read_tree returned tree
      and last objects.check returned map
      and given.has(:outside_park)
        == marks_due(parts_in(tree, false), park).any(mark => mark.kind is :outside_park)
      and given.has(:other_crs) == map.has_other_crs
      and given.has(:overlap) == (park is some(box) and box.overlaps_its_reverse())
  }

  source = Source.new(file)
  root = source.read_tree() catch _ { return none }
  checked = objects.check(root, park)
  doubts = doubts_about(checked, park)
  proof marks_keep_kind(checked.problems, :outside_park)

  var writer = Writer.new(source), tally = Tally {}, raised = Set<Doubt>()
  for geometry in checked.flawed {
    var groups = groups_of(geometry.coordinates, geometry.shape)
    raised.extend(mend(edit groups, geometry.shape, park, doubts))
    writer.add_geometry(groups)
    tally.add_geometry(groups, geometry.feature)
  }

  Repaired {
    bytes: writer.finish(),
    listing: tally.listing(source.text, root),
    doubts: doubts.filter(doubt => raised.has(doubt)),
  }
}
