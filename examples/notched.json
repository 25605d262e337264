{
  "name": "D plug with a cut-back corner",
  "half_angle": 8,
  "faces": [
    {"name": "shell", "z": 2},
    {"name": "pads", "z": 2.15}
  ],
  "shield": {
    "face": "shell",
    "edge": [
      [-7, 3, 0], [0.2, 3, 0], [1.2, 3, -1.5], [7, 3, -1.5],
      [6.2, -1, -1.5], [6, -2, 0], [5.8, -3, 0], [-5.8, -3, 0]
    ]
  },
  "contacts": [
    {"name": "VBUS", "face": "pads", "tip": [-5, 1.5, -0.1]},
    {"name": "RX", "face": "pads", "tip": [0, 1.5, -0.4]},
    {"name": "CLK", "face": "pads", "tip": [5.4, 1.9, -0.1]},
    {"name": "GND", "face": "pads", "tip": [-2.5, -1.5, -0.1]},
    {"name": "TX", "face": "pads", "tip": [2.5, -1.5, -0.4]}
  ]
}
