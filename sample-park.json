{
  "location": {
    "name": "Red Mesa Tracksite",
    "latitude": 38.72,
    "longitude": -109.73,
    "time_zone": "America/Denver"
  },
  "slabs": [
    {
      "name": "Theropod Trackway",
      "trail": "Mesa Loop",
      "tilt": 8,
      "facing": 140,
      "skyline": [
        {"bearing": 0, "height": 6},
        {"bearing": 70, "height": 3},
        {"bearing": 130, "height": 2},
        {"bearing": 200, "height": 4},
        {"bearing": 250, "height": 14},
        {"bearing": 300, "height": 18}
      ],
      "walk_seconds": [270, 730, 45]
    },
    {
      "name": "Nursery Floor",
      "trail": "Creek Bed",
      "tilt": 0,
      "facing": 180,
      "skyline": [
        {"bearing": 20, "height": 22},
        {"bearing": 100, "height": 16},
        {"bearing": 135, "height": 9},
        {"bearing": 180, "height": 5},
        {"bearing": 230, "height": 3},
        {"bearing": 290, "height": 12}
      ],
      "walk_seconds": [270, 395]
    },
    {
      "name": "Leaning Wall",
      "trail": "Creek Bed",
      "tilt": 62,
      "facing": 95,
      "skyline": [
        {"bearing": 0, "height": 15},
        {"bearing": 90, "height": 8},
        {"bearing": 150, "height": 18},
        {"bearing": 210, "height": 10},
        {"bearing": 280, "height": 40}
      ],
      "walk_seconds": [270, 395, 510]
    },
    {
      "name": "Sunset Ledge",
      "trail": "Rim",
      "tilt": 35,
      "facing": 265,
      "skyline": [
        {"bearing": 90, "height": 24},
        {"bearing": 160, "height": 10},
        {"bearing": 240, "height": 1},
        {"bearing": 330, "height": 4}
      ],
      "walk_seconds": [1500, 925]
    },
    {
      "name": "North Ramp",
      "trail": "Rim",
      "tilt": 38,
      "facing": 5,
      "skyline": [
        {"bearing": 0, "height": 2},
        {"bearing": 120, "height": 6},
        {"bearing": 180, "height": 20},
        {"bearing": 240, "height": 6}
      ],
      "walk_seconds": [1500, 1310]
    }
  ]
}
