{
  "designs": [
    {
      "name": "quay é",
      "reservoir_cm": 950,
      "tailwater_cm": 50,
      "dam": {
        "heel": 20,
        "toe": 44
      },
      "soils": [
        "gggsssssssssssssssssssssssssssssssssssssssssssssssssssssssssssssssssssssssss",
        "ssssssssssssssssssssssssssssssssssssssssssssssssssssssssssssssssssssssssssss",
        "ssssssssssssssssssssssssssssssssssssssssssssssssssssssssssssssssssssssssssss",
        "ssssssssssssssssssssssssssssssssssssssssssssssssssssssssssssssssssssssssssss",
        "ssssssssssssssssssssssssssssssssssssssssssssssssssssssssssssssssssssssssssss",
        "ssssssssssssssssssssssssssssssssssssssssssssssssssssssssssssssssssssssssssss",
        "ssssssssssssssssssssssssssssssssssssssssssssssssssssssssssssssssssssssssssss",
        "ssssssssssssssssssssssssssssssssssssssssssssssssssssssssssssssssssssssssssss",
        "ssssssssssssssssssssssssssssssssssssssssssssssssssssssssssssssssssssssssssss",
        "ssssssssssssssssssssssssssssssssssssssssssssssssssssssssssssssssssssssssssss",
        "mmmmmmmmmmmmmmmmmmmmmmmmmmmmmmmmmmmmmmmmmmmmmmmmmmmmmmmmmmmmmmmmmmmmmmmmmmmm",
        "mmmmmmmmmmmmmmmmmmmmmmmmmmmmmmmmmmmmmmmmmmmmmmmmmmmmmmmmmmmmmmmmmmmmmmcccccc"
      ],
      "works": [
        "....................#.......................................................",
        "....................#.......................................................",
        "..................................................dd........................",
        "............................................................................",
        "............................................................................",
        "............................................................................",
        "............................................................................",
        "............................................................................",
        "............................................................................",
        "............................................................................",
        "............................................................................",
        "............................................................................"
      ]
    }
  ]
}
