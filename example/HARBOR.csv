time,load,ambient
2026-07-14T00:00:00Z,0.67,29.0
2026-07-14T01:00:00Z,0.6,27.3
2026-07-14T02:00:00Z,0.55,26.1
2026-07-14T03:00:00Z,0.51,25.3
2026-07-14T04:00:00Z,0.5,25.0
2026-07-14T05:00:00Z,0.51,25.3
2026-07-14T06:00:00Z,0.55,26.1
2026-07-14T07:00:00Z,0.6,27.3
2026-07-14T08:00:00Z,0.68,29.0
2026-07-14T09:00:00Z,0.76,30.9
2026-07-14T10:00:00Z,0.85,33.0
2026-07-14T11:00:00Z,0.94,35.1
2026-07-14T12:00:00Z,1.02,37.0
2026-07-14T13:00:00Z,1.1,38.7
2026-07-14T14:00:00Z,1.15,39.9
2026-07-14T15:00:00Z,1.19,40.7
2026-07-14T16:00:00Z,1.2,41.0
2026-07-14T17:00:00Z,1.19,40.7
2026-07-14T18:00:00Z,1.15,39.9
2026-07-14T19:00:00Z,1.1,38.7
2026-07-14T20:00:00Z,1.02,37.0
2026-07-14T21:00:00Z,0.94,35.1
2026-07-14T22:00:00Z,0.85,33.0
2026-07-14T23:00:00Z,0.76,30.9
