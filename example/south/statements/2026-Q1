{"period": "2026-Q1", "page": 1, "pages": 1, "lines": [
  {"recording": "GBAAA2600001", "amount": 41.125, "currency": "EUR"},
  {"recording": "GB-AAA-26-00001", "amount": 41.125, "currency": "EUR"}
]}
