// Takes a file's bytes to those of its repaired copy.
import ./anatomy { parts_in }
import ./bounds { Bounds }
import ./doubt { Doubt, doubts_about }
import ./marks { marks_due, marks_keep_kind }
import ./mend { groups_of, mend }
import ./objects
import ./problem { Problem }
import ./report { Repairs, locate }
import ./rewrite { Writer }
import ./source { Source }

// `doubts` has just those that cover one of the map's swaps.
pub data Repaired { bytes: List<u8>, repairs: Repairs, doubts: List<Doubt> }

// Returns none if the file isn't JSON.
pub fn repair(file: [u8], park: Bounds? = none) -> Repaired? {
  claim (result is none) == (Source.new(file).read_tree() fails _)

  // Each geometry is mended with the doubts about the whole of the original map.
  claim before mend(_, _, bounds, given) {
    bounds == park
      and last Source.read_tree returned tree
      and last objects.check returned map
      and given.has(:outside_park)
        == marks_due(parts_in(tree, false), park).any(mark => mark.kind is :outside_park)
      and given.has(:other_crs) == map.has_other_crs
      and given.has(:overlap) == (park is some(box) and box.overlaps_its_reverse())
  }

  source = Source.new(file)
  root = source.read_tree() catch _ { return none }
  checked = objects.check(root, park)
  doubts = doubts_about(checked, park)
  proof marks_keep_kind(checked.problems, :outside_park)
  var writer = Writer.new(source)
  var entries = List<Problem>(), repairs = Repairs {}, raised = Set<Doubt>()
  for geometry in checked.flawed {
    var groups = groups_of(geometry.coordinates, geometry.shape)
    raised.extend(mend(edit groups, geometry.shape, park, doubts))

    var swaps = List<Size>(), closings = List<Size>()
    for group in groups {
      for chain in group {
        if chain.is_changed() { writer.add_chain(chain) }
        swaps.extend(chain.swaps)
        if chain.was_reversed { repairs.reversed += 1 }
        if chain.was_closed {
          closings.extend(chain.slots.last_items(1))
          repairs.closed += 1
        }
      }
    }

    entries.append(entries_for(swaps, closings, geometry.feature))
    repairs.swapped = repairs.swapped.checked_add(swaps.size) else panic("each swap is in the file")
  }

  repairs.findings = locate(entries, source.text, root)
  Repaired { bytes: writer.finish(), repairs, doubts: doubts.filter(doubt => raised.has(doubt)) }
}

// The swap comes first, since `locate` keeps the order of two entries at one place.
fn entries_for(swaps: [Size], closings: [Size], feature: Text?) -> List<Problem> {
  var entries = List<Problem>()
  if swaps.first() is some(offset) {
    message = "{swaps.size.with_noun("position")} swapped back"
    entries.push(Problem { offset, kind: :swapped, message, feature })
  }

  for offset in closings {
    entries.push(Problem { offset, kind: :unclosed_ring, message: "ring closed", feature })
  }

  entries
}
