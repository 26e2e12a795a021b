time,load,ambient
2026-07-14T00:00:00Z,0.55,29.0
2026-07-14T01:00:00Z,0.49,27.3
2026-07-14T02:00:00Z,0.44,26.1
2026-07-14T03:00:00Z,0.41,25.3
2026-07-14T04:00:00Z,0.4,25.0
2026-07-14T05:00:00Z,0.41,25.3
2026-07-14T06:00:00Z,0.44,26.1
2026-07-14T07:00:00Z,0.49,27.3
2026-07-14T08:00:00Z,0.55,29.0
2026-07-14T09:00:00Z,0.62,30.9
2026-07-14T10:00:00Z,0.7,33.0
2026-07-14T11:00:00Z,0.78,35.1
2026-07-14T12:00:00Z,0.85,37.0
2026-07-14T13:00:00Z,0.91,38.7
2026-07-14T14:00:00Z,0.96,39.9
2026-07-14T15:00:00Z,0.99,40.7
2026-07-14T16:00:00Z,1.0,41.0
2026-07-14T17:00:00Z,0.99,40.7
2026-07-14T18:00:00Z,9.6,39.9
2026-07-14T19:00:00Z,0.91,38.7
2026-07-14T20:00:00Z,0.85,37.0
2026-07-14T21:00:00Z,0.78,35.1
2026-07-14T22:00:00Z,0.7,33.0
2026-07-14T23:00:00Z,0.62,30.9
