{
  "grace_days": 30,
  "free_tail": { "years": 5, "min_age": 55, "max_lapse_days": 30 }
}
