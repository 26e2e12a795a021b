{
  "stet_version": 2,
  "checksum": {
    "crc32c": 2212717769
  },
  "units": {
    "A": {
      "status": "complete",
      "basis": {
        "constants_checksum": 2274318523,
        "interval_seconds": 900
      },
      "tally": {
        "resume_at": 2,
        "aging_hours": 0.250000000,
        "latest": {
          "top_oil": 85,
          "hot_spot": 110
        },
        "hottest": {
          "interval": 1,
          "time": "2026-07-14T00:00:00.000Z",
          "load": 1,
          "temperatures": {
            "top_oil": 85,
            "hot_spot": 110
          }
        },
        "readings_checksum": 2269669523
      }
    }
  }
}
