{
  "auction": {"relevance_floor": 0.3, "reserve_price": 10},
  "clicks": {"rate": 0.1, "min_delay_minutes": 10, "max_delay_minutes": 30},
  "audiences": [
    {
      "name": "runners",
      "relevance_spread": 0.15,
      "hourly_visitors": [
        3000, 2000, 2000, 2000, 3000, 5000, 8000, 10000, 10000, 9000, 9000, 10000,
        11000, 10000, 9000, 9000, 10000, 12000, 14000, 15000, 14000, 12000, 8000, 5000
      ]
    },
    {
      "name": "cooks",
      "relevance_spread": 0.15,
      "hourly_visitors": [
        2000, 1000, 1000, 1000, 1000, 2000, 4000, 5000, 5000, 6000, 7000, 9000,
        9000, 7000, 7000, 8000, 11000, 14000, 14000, 12000, 9000, 7000, 5000, 3000
      ]
    }
  ],
  "campaigns": [
    {"name": "shoes", "budget": 240000, "opening_bid": 40, "max_bid": 150, "relevance": {"runners": 0.85}},
    {"name": "watches", "budget": 180000, "opening_bid": 45, "max_bid": 150, "relevance": {"runners": 0.7}},
    {"name": "pans", "budget": 200000, "opening_bid": 40, "max_bid": 150, "relevance": {"cooks": 0.8}},
    {"name": "loans", "budget": 90000, "opening_bid": 60, "max_bid": 250, "relevance": {"runners": 0.4, "cooks": 0.4}},
    {"name": "casino", "budget": 20000, "opening_bid": 900, "max_bid": 5000, "relevance": {"runners": 0.1, "cooks": 0.1}}
  ],
  "controllers": [
    {"name": "unpaced", "rule": {"type": "fixed"}},
    {"name": "gentle", "rule": {"type": "proportional", "gain": 0.03}},
    {"name": "eager", "rule": {"type": "proportional", "gain": 0.14}}
  ],
  "surprises": [
    {"name": "evening surge", "changes": [{"audience": "runners", "from_hour": 18, "to_hour": 24, "percent": 150}]},
    {"name": "afternoon slump", "changes": [{"from_hour": 12, "to_hour": 18, "percent": 60}]}
  ],
  "goals": {"max_out_early": 1, "min_budget_used": 0.95, "min_evening_relevance": 0.75}
}
