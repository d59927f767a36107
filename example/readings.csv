start,feed,kw
2026-01-28T10:15:00-06:00,north,1400
2026-01-28T10:15:00-06:00,south,1350
2026-02-10T14:00:00-06:00,north,3100
2026-02-10T14:00:00-06:00,south,2900
2026-02-10T14:15:00-06:00,north,2950
2026-02-10T14:15:00-06:00,south,2800
2026-02-24T11:30:00-06:00,north,2250.4
2026-02-24T11:30:00-06:00,south,2149.8
2026-03-17T15:45:00-05:00,north,1700
2026-03-17T15:45:00-05:00,south,1600
2026-04-21T15:00:00-05:00,north,1900
2026-04-21T15:00:00-05:00,south,1850
2026-05-19T16:30:00-05:00,north,1750
2026-05-19T16:30:00-05:00,south,1700
2026-06-23T16:00:00-05:00,north,2000
2026-06-23T16:00:00-05:00,south,1900
