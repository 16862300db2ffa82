{
  "clays": [
    {
      "name": "Gangjin",
      "shrinkage": { "trimming_percent": 5.5, "fired_percent": 14 },
      "height_shrinkage": { "trimming_percent": 6, "fired_percent": 15.5 }
    },
    {
      "name": "Icheon",
      "shrinkage": { "trimming_percent": 4.5, "fired_percent": 12 },
      "wet_grams_per_ml": 1.85
    }
  ],
  "forms": [
    {
      "name": "Tea cup (찻잔)",
      "kind": "cup",
      "clays": ["Gangjin", "Icheon"],
      "capacities_ml": [60, 120],
      "outline": [
        { "height": 0, "diameter": 34 },
        { "height": 8, "diameter": 56 },
        { "height": 26, "diameter": 69 },
        { "height": 42, "diameter": 72 },
        { "height": 50, "diameter": 77 }
      ],
      "wall_mm": 3,
      "floor_mm": 4,
      "foot_mm": 5,
      "glaze_mm": 0.7,
      "headroom_mm": 5
    },
    {
      "name": "Temple bowl (발우)",
      "kind": "bowl",
      "clays": ["Gangjin"],
      "capacities_ml": [250, 500, 900],
      "outline": [
        { "height": 0, "diameter": 60 },
        { "height": 10, "diameter": 104 },
        { "height": 35, "diameter": 142 },
        { "height": 70, "diameter": 160 }
      ],
      "wall_mm": 4,
      "floor_mm": 5,
      "foot_mm": 5,
      "glaze_mm": 0.8
    },
    {
      "name": "Honey jar (꿀단지)",
      "kind": "jar",
      "clays": ["Icheon"],
      "capacities_ml": [500, 4000],
      "outline": [
        { "height": 0, "diameter": 80 },
        { "height": 45, "diameter": 132 },
        { "height": 95, "diameter": 160 },
        { "height": 128, "diameter": 128 },
        { "height": 138, "diameter": 90 },
        { "height": 152, "diameter": 88 }
      ],
      "wall_mm": 5,
      "floor_mm": 6,
      "foot_mm": 6,
      "glaze_mm": 0.8
    }
  ]
}
