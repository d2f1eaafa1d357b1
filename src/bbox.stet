// Checks an object's "bbox" (RFC 7946, section 5).
import ./bounds { Bounds }
import ./globe { Point }
import ./marks { is_marked }
import ./problem { Problem, wrong_value }
import ./structure { is_bbox }
import ./syntax { Value }

// `points` are the object's, including those of the objects inside it.
pub fn bbox_problem(bbox: Value, points: [Point]) -> Problem? {
  claim if result is some(found) { not is_marked(found.kind) }
  claim is_bbox(bbox) == not (result is some(found) and found.kind.severity is :error)

  :array(items) = bbox.content else return wrong_value(bbox, `"bbox"`, "an array")
  var numbers = List<Str>()
  for item in items {
    :number(written) = item.content else return wrong_value(item, "a bbox's edge", "a number")
    numbers.push(written)
  }

  if numbers.size < 4 or numbers.size % 2 != 0 {
    return bad_bbox(bbox, "must have two corners, of two or three numbers each")
  }

  (low, high) = (numbers[..numbers.size / 2], numbers[numbers.size / 2..])
  bounds = Bounds.from_numbers([low[0], low[1], high[0], high[1]]) catch e {
    return bad_bbox(bbox, e.message)
  }

  missed = points.count(point => not bounds.contains(point))
  if missed == 0 { return none }
  message = "the bbox leaves out {missed.with_noun("position")} that it should cover"
  Problem { offset: bbox.offset, kind: :bbox_too_small, message }
}

fn bad_bbox(bbox: Value, rule: Str) -> Problem {
  Problem { offset: bbox.offset, kind: :bad_bbox, message: "a bbox {rule}" }
}
