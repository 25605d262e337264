{
  "name": "Plug that fails near straight in",
  "half_angle": 10.084,
  "faces": [
    {"name": "shell", "z": 2.422, "slope_x": -0.014, "slope_y": -0.009},
    {"name": "pad", "z": 0.437, "slope_y": -0.053}
  ],
  "shield": {
    "face": "shell",
    "edge": [
      [4.593, 0, 0], [2.297, 2.145, 0], [-2.296, 2.145, 0],
      [-4.593, 0, 0], [-2.297, -2.145, 0], [2.297, -2.145, 0]
    ]
  },
  "contacts": [
    {"name": "P0", "face": "pad", "tip": [2.52, 1.557, -2.014]}
  ]
}
