{"day":"2027-01-09","trader":"bo","suspended":false,"opening":0,"revised_opening":0,"periods":[{"period":1,"starts_at":"2027-01-08T23:00:00.000Z","requested":400,"allowed":50,"cut":{"megawatts":350,"reason":"ramp_up","limit":100,"explanation":"Together, the requests would have raised the flow faster than the ramp limit allows."},"revised":50},{"period":2,"starts_at":"2027-01-09T00:00:00.000Z","requested":400,"allowed":100,"cut":{"megawatts":300,"reason":"ramp_up","limit":100,"explanation":"Together, the requests would have raised the flow faster than the ramp limit allows."},"revised":100},{"period":3,"starts_at":"2027-01-09T01:00:00.000Z","requested":400,"allowed":150,"cut":{"megawatts":250,"reason":"ramp_up","limit":100,"explanation":"Together, the requests would have raised the flow faster than the ramp limit allows."},"revised":150},{"period":4,"starts_at":"2027-01-09T02:00:00.000Z","requested":400,"allowed":200,"cut":{"megawatts":200,"reason":"ramp_up","limit":100,"explanation":"Together, the requests would have raised the flow faster than the ramp limit allows."},"revised":200},{"period":5,"starts_at":"2027-01-09T03:00:00.000Z","requested":400,"allowed":300,"cut":{"megawatts":100,"reason":"ramp_up","limit":100,"explanation":"Together, the requests would have raised the flow faster than the ramp limit allows."},"revised":300},{"period":6,"starts_at":"2027-01-09T04:00:00.000Z","requested":400,"allowed":400,"revised":400},{"period":7,"starts_at":"2027-01-09T05:00:00.000Z","requested":400,"allowed":400,"revised":400},{"period":8,"starts_at":"2027-01-09T06:00:00.000Z","requested":400,"allowed":400,"revised":400},{"period":9,"starts_at":"2027-01-09T07:00:00.000Z","requested":400,"allowed":400,"revised":400},{"period":10,"starts_at":"2027-01-09T08:00:00.000Z","requested":400,"allowed":400,"revised":0,"curtailment":{"megawatts":400,"reason":"forward_outage","limit":0,"explanation":"Together, the allowed flows were over the forward capacity that an outage left."}},{"period":11,"starts_at":"2027-01-09T09:00:00.000Z","requested":400,"allowed":400,"revised":0,"curtailment":{"megawatts":400,"reason":"forward_outage","limit":0,"explanation":"Together, the allowed flows were over the forward capacity that an outage left."}},{"period":12,"starts_at":"2027-01-09T10:00:00.000Z","requested":400,"allowed":400,"revised":50,"curtailment":{"megawatts":350,"reason":"ramp_up","limit":100,"explanation":"Together, the requests would have raised the flow faster than the ramp limit allows."}},{"period":13,"starts_at":"2027-01-09T11:00:00.000Z","requested":400,"allowed":400,"revised":100,"curtailment":{"megawatts":300,"reason":"ramp_up","limit":100,"explanation":"Together, the requests would have raised the flow faster than the ramp limit allows."}},{"period":14,"starts_at":"2027-01-09T12:00:00.000Z","requested":400,"allowed":400,"revised":150,"curtailment":{"megawatts":250,"reason":"ramp_up","limit":100,"explanation":"Together, the requests would have raised the flow faster than the ramp limit allows."}},{"period":15,"starts_at":"2027-01-09T13:00:00.000Z","requested":400,"allowed":400,"revised":200,"curtailment":{"megawatts":200,"reason":"ramp_up","limit":100,"explanation":"Together, the requests would have raised the flow faster than the ramp limit allows."}},{"period":16,"starts_at":"2027-01-09T14:00:00.000Z","requested":400,"allowed":400,"revised":300,"curtailment":{"megawatts":100,"reason":"ramp_up","limit":100,"explanation":"Together, the requests would have raised the flow faster than the ramp limit allows."}},{"period":17,"starts_at":"2027-01-09T15:00:00.000Z","requested":400,"allowed":400,"revised":400},{"period":18,"starts_at":"2027-01-09T16:00:00.000Z","requested":400,"allowed":400,"revised":400},{"period":19,"starts_at":"2027-01-09T17:00:00.000Z","requested":400,"allowed":400,"revised":400},{"period":20,"starts_at":"2027-01-09T18:00:00.000Z","requested":400,"allowed":400,"revised":400},{"period":21,"starts_at":"2027-01-09T19:00:00.000Z","requested":400,"allowed":400,"revised":400},{"period":22,"starts_at":"2027-01-09T20:00:00.000Z","requested":400,"allowed":400,"revised":400},{"period":23,"starts_at":"2027-01-09T21:00:00.000Z","requested":400,"allowed":400,"revised":400},{"period":24,"starts_at":"2027-01-09T22:00:00.000Z","requested":400,"allowed":400,"revised":400}]}