{
  "waiting_days": 10,
  "counting": "business_days",
  "holidays": ["2026-03-09"],
  "strike_limit": 2
}
