{
  "clays": [
    { "name": "Icheon", "shrinkage": { "trimming_percent": 4.5, "fired_percent": 12 } }
  ],
  "forms": [
    {
      "name": "Cup",
      "kind": "cup",
      "clays": ["Icheon"],
      "capacities_ml": [200],
      "outline": [{ "height": 0, "diameter": 50 }, { "height": 70, "diameter": 80 }],
      "wall_mm": 4,
      "glaze_mm": 0.8,
      "foot_mm": 5
    }
  ]
}
