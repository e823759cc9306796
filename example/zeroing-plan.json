{
  "reference": "UTC(LAB)",
  "clocks": ["maser-1", "maser-2", "cesium-1", "cesium-2", "rubidium"],
  "counters": ["c1", "c2", "c3", "c4", "c5", "c6"],
  "tolerance_ps": 30,
  "settle_ms": 200,
  "gate_ms": 300,
  "deadline_ms": 30000,
  "zeroing": {"readings": 4, "max_spread_ps": 20, "max_delay_ps": 1000}
}
