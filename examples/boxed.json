{
  "name": "Boxed 4-pin plug",
  "half_angle": 5,
  "faces": [
    {"name": "shell", "z": 2},
    {"name": "springs", "z": 2.4, "slope_y": 0.2}
  ],
  "shield": {
    "face": "shell",
    "edge": [[-6, 2.25, 0], [6, 2.25, 0], [6, -2.25, 0], [-6, -2.25, 0]]
  },
  "contacts": [
    {"name": "VBUS", "face": "springs", "tip": [-3.5, 0.4, -0.75]},
    {"name": "D-", "face": "springs", "tip": [-1, 0.4, -1.75]},
    {"name": "D+", "face": "springs", "tip": [1, 0.4, -1.75]},
    {"name": "GND", "face": "springs", "tip": [3.5, 0.4, -0.75]}
  ]
}
