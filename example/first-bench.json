{
  "clocks": {"maser-1": {"offset_ps": 1200}, "maser-2": {"offset_ps": -830}},
  "counters": {"c2": {"bias_ps": 400}}
}
