{
  "name": "Earthed plug",
  "half_angle": 4,
  "faces": [{"name": "shell", "z": 1}, {"name": "pads", "z": 2}],
  "shield": {"face": "shell", "edge": [[-5, 2, 0], [5, 2, 0], [5, -2, 0], [-5, -2, 0]]},
  "order": [
    {"name": "earth", "signal": false},
    {"name": "mains", "signal": false, "gap": 0.5},
    {"name": "data", "gap": 0.4}
  ],
  "contacts": [
    {"name": "PE", "face": "pads", "stage": "earth", "tip": [0, 1, 2.5]},
    {"name": "L", "face": "pads", "stage": "mains", "tip": [-3.2, 1, 1.5]},
    {"name": "RX", "face": "pads", "stage": "data", "tip": [2, 1, 0.4]}
  ]
}
