// Takes a file's bytes to those of its repaired copy.
import ./bounds { Bounds }
import ./report { Repairs }
import ./validate { byte_order_mark, read_tree }

pub data Repaired { bytes: List<u8>, repairs: Repairs }

// Returns none if the file isn't JSON.
pub fn repair(file: [u8], _park: Bounds? = none) -> Repaired? {
  text = file.strip_prefix(byte_order_mark) else file
  _ = read_tree(text) catch _ { return none }
  Repaired { bytes: copy file, repairs: Repairs {} }
}
