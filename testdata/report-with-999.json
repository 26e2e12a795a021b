{
  "stet_version": 2,
  "checksum": {
    "crc32c": 4088016549
  },
  "units": {
    "A": {
      "status": "complete",
      "basis": {
        "constants_checksum": 2274318523,
        "interval_seconds": 900
      },
      "tally": {
        "resume_at": 4,
        "aging_hours": 298.755398514,
        "latest": {
          "top_oil": 156.28224635680917,
          "hot_spot": 181.28224635680917
        },
        "hottest": {
          "interval": 2,
          "time": "2026-07-14T00:15:00.000Z",
          "load": 1,
          "temperatures": {
            "top_oil": 162.47696222418574,
            "hot_spot": 187.47696222418574
          }
        },
        "readings_checksum": 527586396
      }
    },
    "B": {
      "status": "complete",
      "basis": {
        "constants_checksum": 2274318523,
        "interval_seconds": 900
      },
      "tally": {
        "resume_at": 2,
        "aging_hours": 3.870307920,
        "latest": {
          "top_oil": 105.33861558068924,
          "hot_spot": 138.80663423258406
        },
        "hottest": {
          "interval": 1,
          "time": "2026-07-14T00:00:00.000Z",
          "load": 1.2,
          "temperatures": {
            "top_oil": 105.33861558068924,
            "hot_spot": 138.80663423258406
          }
        },
        "readings_checksum": 1556818412
      }
    },
    "AA": {
      "status": {
        "stopped": "AA.csv: the constants file has no unit named AA"
      },
      "tally": {
        "resume_at": 1,
        "aging_hours": 0.000000000,
        "readings_checksum": 0
      }
    }
  }
}
