{
  "host": {"sample_rate": 48000, "samples": 28800000},
  "guests": [
    {
      "name": "ann",
      "sample_rate": 44100,
      "samples": 26300000,
      "matches": [
        {"host": 2975712, "guest": 2646000},
        {"host": 5855430, "guest": 5292000},
        {"host": 8759136, "guest": 7938000},
        {"host": 11614848, "guest": 10584000},
        {"host": 14494560, "guest": 13230000},
        {"host": 17386272, "guest": 15876000},
        {"host": 20265980, "guest": 18522000},
        {"host": 23145696, "guest": 21168000}
      ]
    }
  ]
}
