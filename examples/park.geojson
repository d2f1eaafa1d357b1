{
  "type": "FeatureCollection",
  "features": [
    {
      "type": "Feature", "id": "b-7", "properties": {"name": "Lookout bench"},
      "geometry": {"type": "Point", "coordinates": [-16.81, 179.95]}
    },
    {
      "type": "Feature", "properties": {"name": "Ridge trail"},
      "bbox": [179.95, -16.81, -179.96, -16.79],
      "geometry": {"type": "MultiLineString", "coordinates": [
        [[179.95, -16.81, 410], [180, -16.8, 620]],
        [[-180, -16.8, 620], [-179.96, -16.79, 300]]
      ]}
    },
    {
      "type": "Feature", "properties": {"name": "Picnic lawn"},
      "geometry": {"type": "Polygon", "coordinates": [
        [[179.91, -16.83], [179.92, -16.83], [179.92, -16.82], [179.91, -16.82]]
      ]}
    },
    {
      "type": "Feature", "properties": {"name": "Lily pond"},
      "geometry": {"type": "Polygon", "coordinates": [
        [[179.93, -16.83], [179.93, -16.82], [179.94, -16.82], [179.93, -16.83]]
      ]}
    }
  ]
}
