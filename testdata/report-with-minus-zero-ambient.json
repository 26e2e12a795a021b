{
  "stet_version": 2,
  "checksum": {
    "crc32c": 4182166618
  },
  "units": {
    "A": {
      "status": "complete",
      "basis": {
        "constants_checksum": 2274318523,
        "interval_seconds": 900
      },
      "tally": {
        "resume_at": 3,
        "aging_hours": 1.202786479,
        "latest": {
          "top_oil": 76.26882110257293,
          "hot_spot": 123.49474358042579
        },
        "hottest": {
          "interval": 2,
          "time": "2026-07-14T00:15:00.000Z",
          "load": 1.5,
          "temperatures": {
            "top_oil": 76.26882110257293,
            "hot_spot": 123.49474358042579
          }
        },
        "readings_checksum": 2974247329
      }
    },
    "Z": {
      "status": "complete",
      "basis": {
        "constants_checksum": 739700249,
        "interval_seconds": 900
      },
      "tally": {
        "resume_at": 3,
        "aging_hours": 0.624502004,
        "latest": {
          "top_oil": 85.07995558537068,
          "hot_spot": 113.99336331696844
        },
        "hottest": {
          "interval": 2,
          "time": "2026-07-14T00:15:00.000Z",
          "load": 1.1,
          "temperatures": {
            "top_oil": 85.07995558537068,
            "hot_spot": 113.99336331696844
          }
        },
        "readings_checksum": 2524742509
      }
    }
  }
}
