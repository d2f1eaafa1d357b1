// Lists and counts the repairs that were made to a map.
import printf
import ./cursor { Cursor }
import ./mend { Group }
import ./objects { Feature }
import ./place { Place, Remark, place_of }
import ./problem { Kind }
import ./syntax { Value }

// A geometry's swaps make one change. Reversals are only counted.
pub type Change = swapped_back(count: Size) | closed

// `offset` is in the original. `feature` names the feature that was changed, if there is one.
pub data Repair { offset: Size, change: Change, feature: Text? }

pub data Counts { swapped: Int = 0, closed: Int = 0, reversed: Int = 0 }

// The repairs so far.
pub data Tally { repairs: List<Repair> = [], counts: Counts = Counts {} }

pub fn Tally.add_geometry(edit self, groups: [Group], feature: Feature?) {
  var swaps = List<Size>(), closings = List<Size>()
  for group in groups {
    for chain in group {
      swaps.extend(chain.swaps)
      if chain.was_reversed { @counts.reversed += 1 }
      if chain.was_closed {
        closings.extend(chain.slots.last_items(1))
        @counts.closed += 1
      }
    }
  }

  @counts.swapped = @counts.swapped.checked_add(swaps.size) else panic("each swap is in the file")

  // The swap comes first, since sorting keeps the order of two repairs at one place.
  if swaps.first() is some(offset) {
    @repairs.push(Repair { offset, change: :swapped_back(swaps.size), feature: feature?.label() })
  }

  for offset in closings {
    @repairs.push(Repair { offset, change: :closed, feature: feature?.label() })
  }
}

// A repair, and how a person can find it.
pub data Entry { repair: Repair, place: Place }

pub data Listing { entries: List<Entry> = [], counts: Counts = Counts {} }

// `text` is the original's, and `root` is its tree.
pub fn Tally.listing(take self, text: [u8], root: Value) -> Listing {
  // No repair is lost or repeated, and each has the line and column of its offset.
  claim is_permutation(result.entries.map(entry => entry.repair), old @repairs)
  claim every entry in result.entries { entry.place.is_at(entry.repair.offset, text) }
  claim every i in 1..result.entries.size {
    result.entries[i - 1].repair.offset <= result.entries[i].repair.offset
  }

  @repairs.sort_by_int(repair => repair.offset)
  var entries = List<Entry>(), cursor = Cursor.new()
  spec sorted = @repairs
  for i, repair in take @repairs {
    invariant identical(entries.map(entry => entry.repair), sorted[..i])

    place = place_of(repair.offset, edit cursor, text, root)
    entries.push(Entry { repair, place })
  }

  Listing { entries, counts: @counts }
}

pub fn Listing.lines(self, file_name: Str) -> List<Text> {
  var lines = List<Text>()
  for entry in @entries {
    repair = entry.repair
    (message, kind) = (repair.change.message(), repair.change.problem_mended())
    remark = Remark { status: "repaired", feature: repair.feature, message, kind }
    entry.place.each_line(file_name, remark, line => lines.push(line))
  }

  lines.push(printf.replace_control_chars("{file_name}: repaired: {@counts.summary()}"))
  lines
}

fn Change.message(self) -> Text {
  match self {
    :swapped_back(count) => "{count.with_noun("position")} swapped back"
    :closed => "ring closed"
  }
}

fn Change.problem_mended(self) -> Kind {
  match self {
    :swapped_back(_) => :swapped
    :closed => :unclosed_ring
  }
}

fn Counts.summary(self) -> Text {
  [
    "{@swapped.with_noun("position")} swapped back",
    "{@closed.with_noun("ring")} closed",
    "{@reversed.with_noun("ring")} reversed",
  ].join(", ")
}
