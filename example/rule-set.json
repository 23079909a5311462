{
  "screens": [
    {"screen": "activity", "allowed": ["distribution"]},
    {"screen": "independence", "max_holding": 25},
    {"screen": "losses", "max_years": 0}
  ]
}
