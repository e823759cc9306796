{
  "reference": "UTC(LAB)",
  "clocks": ["maser-1", "maser-2"],
  "counters": ["c1", "c2", "c3", "c4", "c5", "c6"],
  "tolerance_ps": 30,
  "settle_ms": 200,
  "gate_ms": 300,
  "deadline_ms": 30000
}
