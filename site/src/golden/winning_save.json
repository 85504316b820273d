{
  "plans": {
    "lamb": {
      "pip": {"departure": 3, "stops": []}
    },
    "twinkle": {
      "bruno": {"departure": 0, "stops": [{"x": 5, "y": 2}]},
      "flora": {"departure": 3, "stops": [{"x": 9, "y": 3}]}
    },
    "joy": {
      "bruno": {"departure": 0, "stops": [{"x": 3, "y": 2}]},
      "pip": {"departure": 5, "stops": []},
      "flora": {"departure": 0, "stops": [{"x": 9, "y": 1}]}
    },
    "boat": {
      "bruno": {"departure": 0, "stops": [{"x": 7, "y": 3}]},
      "pip": {"departure": 2, "stops": []},
      "wanda": {"departure": 0, "stops": [{"x": 6, "y": 1}]}
    },
    "doodle": {
      "bruno": {"departure": 0, "stops": [{"x": 10, "y": 1}]},
      "wanda": {"departure": 3, "stops": [{"x": 7, "y": 2}]},
      "sam": {"departure": 0, "stops": [{"x": 6, "y": 4}]}
    },
    "bridge": {
      "bruno": {"departure": 0, "stops": [{"x": 6, "y": 4}]},
      "flora": {"departure": 0, "stops": [{"x": 9, "y": 6}]},
      "otto": {"departure": 0, "stops": [{"x": 4, "y": 2}]},
      "lena": {"departure": 1, "stops": [{"x": 6, "y": 1}]}
    },
    "jacques": {
      "bruno": {"departure": 1, "stops": [{"x": 6, "y": 4}]},
      "pip": {"departure": 2, "stops": []},
      "wanda": {"departure": 0, "stops": [{"x": 6, "y": 4}]},
      "zara": {"departure": 3, "stops": [{"x": 1, "y": 6}]}
    },
    "birthday": {
      "bruno": {"departure": 5, "stops": []},
      "pip": {"departure": 4, "stops": []},
      "flora": {"departure": 0, "stops": [{"x": 9, "y": 3}]},
      "sam": {"departure": 0, "stops": [{"x": 5, "y": 5}]},
      "lena": {"departure": 2, "stops": [{"x": 3, "y": 2}]}
    },
    "morning": {
      "bruno": {"departure": 5, "stops": [{"x": 3, "y": 3}]},
      "flora": {"departure": 5, "stops": []},
      "otto": {"departure": 0, "stops": [{"x": 0, "y": 1}]},
      "sam": {"departure": 3, "stops": []},
      "lena": {"departure": 3, "stops": [{"x": 7, "y": 5}]}
    }
  }
}
