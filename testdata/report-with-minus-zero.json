{
  "stet_version": 2,
  "checksum": {
    "crc32c": 3589469582
  },
  "units": {
    "A": {
      "status": "complete",
      "basis": {
        "constants_checksum": 2274318523,
        "interval_seconds": 900
      },
      "tally": {
        "resume_at": 5,
        "aging_hours": 0.009467853,
        "latest": {
          "top_oil": 45.94472869984546,
          "hot_spot": 45.94781394494763
        },
        "hottest": {
          "interval": 1,
          "time": "2026-07-14T00:00:00.000Z",
          "load": 1,
          "temperatures": {
            "top_oil": 55,
            "hot_spot": 80
          }
        },
        "readings_checksum": 857074904
      }
    },
    "Z": {
      "status": "complete",
      "basis": {
        "constants_checksum": 739700249,
        "interval_seconds": 900
      },
      "tally": {
        "resume_at": 3,
        "aging_hours": 0.500000000,
        "latest": {
          "top_oil": 85,
          "hot_spot": 110
        },
        "hottest": {
          "interval": 1,
          "time": "2026-07-14T00:00:00.000Z",
          "load": 1,
          "temperatures": {
            "top_oil": 85,
            "hot_spot": 110
          }
        },
        "readings_checksum": 3949070645
      }
    }
  }
}
