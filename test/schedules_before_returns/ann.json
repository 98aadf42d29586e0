{"day":"2027-01-05","trader":"ann","suspended":false,"opening":200,"revised_opening":200,"periods":[{"period":1,"starts_at":"2027-01-04T23:00:00.000Z","requested":0,"allowed":100,"cut":{"megawatts":100,"reason":"ramp_down","limit":100,"explanation":"Together, the requests would have lowered the flow faster than the ramp limit allows."},"revised":100},{"period":2,"starts_at":"2027-01-05T00:00:00.000Z","requested":0,"allowed":0,"revised":0},{"period":3,"starts_at":"2027-01-05T01:00:00.000Z","requested":0,"allowed":0,"revised":0},{"period":4,"starts_at":"2027-01-05T02:00:00.000Z","requested":0,"allowed":0,"revised":0},{"period":5,"starts_at":"2027-01-05T03:00:00.000Z","requested":0,"allowed":0,"revised":0},{"period":6,"starts_at":"2027-01-05T04:00:00.000Z","requested":0,"allowed":0,"revised":0},{"period":7,"starts_at":"2027-01-05T05:00:00.000Z","requested":0,"allowed":0,"revised":0},{"period":8,"starts_at":"2027-01-05T06:00:00.000Z","requested":0,"allowed":0,"revised":0},{"period":9,"starts_at":"2027-01-05T07:00:00.000Z","requested":0,"allowed":0,"revised":0},{"period":10,"starts_at":"2027-01-05T08:00:00.000Z","requested":0,"allowed":0,"revised":0},{"period":11,"starts_at":"2027-01-05T09:00:00.000Z","requested":0,"allowed":0,"revised":0},{"period":12,"starts_at":"2027-01-05T10:00:00.000Z","requested":0,"allowed":0,"revised":0},{"period":13,"starts_at":"2027-01-05T11:00:00.000Z","requested":0,"allowed":0,"revised":0},{"period":14,"starts_at":"2027-01-05T12:00:00.000Z","requested":0,"allowed":0,"revised":0},{"period":15,"starts_at":"2027-01-05T13:00:00.000Z","requested":0,"allowed":0,"revised":0},{"period":16,"starts_at":"2027-01-05T14:00:00.000Z","requested":0,"allowed":0,"revised":0},{"period":17,"starts_at":"2027-01-05T15:00:00.000Z","requested":0,"allowed":0,"revised":0},{"period":18,"starts_at":"2027-01-05T16:00:00.000Z","requested":0,"allowed":0,"revised":0},{"period":19,"starts_at":"2027-01-05T17:00:00.000Z","requested":0,"allowed":0,"revised":0},{"period":20,"starts_at":"2027-01-05T18:00:00.000Z","requested":0,"allowed":0,"revised":0},{"period":21,"starts_at":"2027-01-05T19:00:00.000Z","requested":0,"allowed":0,"revised":0},{"period":22,"starts_at":"2027-01-05T20:00:00.000Z","requested":0,"allowed":0,"revised":0},{"period":23,"starts_at":"2027-01-05T21:00:00.000Z","requested":0,"allowed":0,"revised":0},{"period":24,"starts_at":"2027-01-05T22:00:00.000Z","requested":0,"allowed":0,"revised":0}]}