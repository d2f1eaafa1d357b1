// Builds small maps, and reads their reports.
import ./bounds { Bounds }
import ./problem { Kind }
import ./validate { validate }

pub fn geometry(title: Str, coordinates: Str) -> Text {
  "\{\"type\": \"{title}\", \"coordinates\": {coordinates}}"
}

pub fn geometry_collection(members: [Text]) -> Text {
  "\{\"type\": \"GeometryCollection\", \"geometries\": [{members.join(", ")}]}"
}

pub fn feature(shape: Str) -> Text {
  "\{\"type\": \"Feature\", \"properties\": null, \"geometry\": {shape}}"
}

pub fn collection(features: [Text]) -> Text {
  "\{\"type\": \"FeatureCollection\", \"features\": [\n{features.join(",\n")}\n]}"
}

// Takes the edges as --bounds does.
pub fn bounds_of(edges: Str) -> Bounds { Bounds.from_numbers(edges.split(',').list()) }

pub fn kinds(map: Str, park: Bounds? = none) -> List<Kind> {
  validate(map, park).findings.map(found => found.problem.kind)
}

// One line for each problem, with its column.
pub fn messages(map: Str) -> Text {
  validate(map).findings.map(found => "{found.place.column}: {found.problem.message}").join("\n")
}
