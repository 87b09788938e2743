{"period": "2026-Q1", "page": 1, "pages": 1, "lines": [
  {"recording": "GBAAA2600001", "amount": 120.50, "currency": "USD", "store": "Spotify", "territory": "US"},
  {"recording": "GBAAA2600002", "amount": 18400, "currency": "JPY", "store": "Apple", "territory": "JP"}
]}
