{
  "currency": "EUR",
  "rates": {"2026-Q1": {"USD": 0.92, "JPY": 0.0061}},
  "distributors": [
    {"name": "north", "url": "http://127.0.0.1:8401/north", "limit": {"requests": 30, "seconds": 60},
     "details": ["store", "territory"]},
    {"name": "south", "url": "http://127.0.0.1:8401/south", "limit": {"requests": 5, "seconds": 1}}
  ]
}
