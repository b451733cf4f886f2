{
  "chambers": {"A": {"temperature": 20, "shelves": 2}},
  "clock": {"start": "1970-01-01T00:00:00Z", "step_hours": 168},
  "counts": {"oat/1": [90, 100], "overcounted/1": [90, 101], "negative/1": [-1, 5], "short/1": [90]}
}
