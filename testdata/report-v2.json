{
  "stet_version": 2,
  "checksum": {
    "crc32c": 920986248
  },
  "units": {
    "T1": {
      "status": "complete",
      "basis": {
        "constants_checksum": 4143757653,
        "interval_seconds": 900
      },
      "tally": {
        "resume_at": 3,
        "aging_hours": 0.500000000,
        "latest": {
          "top_oil": 85,
          "hot_spot": 110
        },
        "hottest": {
          "interval": 1,
          "time": "2026-07-14T00:00:00.000Z",
          "load": 1,
          "temperatures": {
            "top_oil": 85,
            "hot_spot": 110
          }
        },
        "readings_checksum": 3949070645
      }
    }
  }
}
