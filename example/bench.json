{
  "clocks": {
    "maser-1": {"offset_ps": 1200},
    "maser-2": {"offset_ps": -830},
    "cesium-1": {"offset_ps": 15400, "drift_ps_per_s": 2},
    "cesium-2": {"offset_ps": -9100, "drift_ps_per_s": -3},
    "rubidium": {"is_dead": true}
  },
  "counters": {
    "c1": {"noise_ps": 5},
    "c2": {"noise_ps": 5, "bias_ps": 400},
    "c4": {"noise_ps": 5},
    "c5": {"noise_ps": 5}
  }
}
