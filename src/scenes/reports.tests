// What a trader's schedule and the link's report show of a cleared day.
import server/scenarios { hour, wait }
import ./helpers {
  People, Ramp, Reduction, Terms, clear, column, cut_in, in_period, nominate, one_way, set_terms,
  tomorrow, unequal_terms, with_market,
}

test "each trader gets their schedule, with a reason for every cut" with scenarios {
  with_market(unequal_terms, (People { operator, ann, bo }) => {
    expect nominate(ann, tomorrow, [200, 300, 300, 0]).status() == 200
    expect nominate(bo, tomorrow, [100, -50]).status() == 200
    expect ann.get("{tomorrow}/schedule").status() == 404
    expect clear(operator, tomorrow).status() == 200

    (anns, bos) = (ann.get("{tomorrow}/schedule"), bo.get("{tomorrow}/schedule"))
    expect column(anns, "allowed", from: 1, to: 6) == [75, 250, 300, 200, 100, 0]
    expect column(bos, "allowed", from: 1, to: 3) == [25, -50, -50]
    expect cut_in(anns, 1) == "125 ramp_up 100" and cut_in(bos, 1) == "75 ramp_up 100"
    expect cut_in(anns, 4) == "200 ramp_down 100"
    expect not in_period(anns, 3).body.contains("cut")
      and not in_period(bos, 2).body.contains("cut")

    expect operator.get("{tomorrow}/schedules/ann").body == anns.body
    expect operator.get("{tomorrow}/schedules/cy").status() == 404
    expect bo.get("{tomorrow}/schedules/ann").status() == 403
  })
}

test "a cut says whether it's for this period's capacity or a later one's" with scenarios {
  with_market(unequal_terms, (People { operator, ann, .. }) => {
    (sign, direction) = each((1, "forward"), (-1, "reverse"))
    reduction = one_way(direction, from: 4, to: 4, megawatts: 50)
    terms = Terms { ..unequal_terms, reductions: [reduction] }
    expect set_terms(operator, tomorrow, terms).status() == 200
    expect nominate(ann, tomorrow, [200 * sign]).status() == 200
    expect in_period(clear(operator, tomorrow), 3).text_at("limited_by")
      == "upcoming_{direction}_capacity"

    schedule = ann.get("{tomorrow}/schedule")
    expect column(schedule, "allowed", from: 1, to: 6)
      == [100, 200, 150, 50, 150, 200].map(flow => flow * sign)
    expect cut_in(schedule, 3) == "50 upcoming_{direction}_capacity 150"
    expect cut_in(schedule, 4) == "150 {direction}_capacity 50"
    expect in_period(schedule, 3)
      .text_at("cut.explanation")
      .contains("{direction} capacity in a later")
    expect in_period(schedule, 4).text_at("cut.explanation").contains("over the link's {direction}")
  })
}

test "a ramp cut names the limit for its own direction" with scenarios {
  with_market(unequal_terms, (People { operator, ann, .. }) => {
    terms = Terms { ..unequal_terms, ramp: Ramp { up: 100, down: 60 } }
    expect set_terms(operator, tomorrow, terms).status() == 200
    expect nominate(ann, tomorrow, [150, 0]).status() == 200
    expect clear(operator, tomorrow).status() == 200

    schedule = ann.get("{tomorrow}/schedule")
    expect cut_in(schedule, 1) == "50 ramp_up 100" and cut_in(schedule, 2) == "40 ramp_down 60"
    expect in_period(schedule, 1).text_at("cut.explanation").contains("raised the flow faster")
    expect in_period(schedule, 2).text_at("cut.explanation").contains("lowered the flow faster")
  })
}

test "the link's report shows the net request, and the capacity that could be used" with scenarios {
  with_market(unequal_terms, (People { operator, ann, bo }) => {
    terms = Terms {
      ..unequal_terms,
      reductions: [Reduction { first_period: 3, last_period: 3, forward: 50, reverse: 20 }],
    }

    expect set_terms(operator, tomorrow, terms).status() == 200
    expect nominate(ann, tomorrow, [400]).status() == 200
    expect nominate(bo, tomorrow, [-150, -100]).status() == 200

    link = clear(operator, tomorrow)
    expect column(link, "requested", from: 1, to: 4) == [250, 300, 300, 300]
    expect column(link, "flow", from: 1, to: 4) == [100, 150, 50, 150]
    expect column(link, "usable_capacity.forward", from: 1, to: 4) == [250, 150, 50, 600]
    expect column(link, "usable_capacity.reverse", from: 1, to: 4) == [220, 120, 20, 500]
  })
}

test "both reports time their periods by the day's terms, even as the clocks change"
    with scenarios {
  with_market(unequal_terms, (People { operator, ann, .. }) => {
    (minutes, count, last_start) = each((15, 92, "21:45"), (30, 46, "21:30"), (60, 23, "21:00"))
    day = "/days/2027-03-28"
    terms = Terms { ..unequal_terms, period_minutes: minutes }
    expect set_terms(operator, day, terms).status() == 200
    expect nominate(ann, day, [10], count).status() == 200
    wait(26 * 24 * hour)
    expect clear(operator, tomorrow).status() == 200

    for report in [clear(operator, day), ann.get("{day}/schedule")] {
      expect column(report, "period", from: 1, to: report.int_at("periods.size"))
        == List.filled_by(count, t => t + 1)
      expect in_period(report, 1).text_at("starts_at") == "2027-03-27T23:00:00.000Z"
      expect in_period(report, count).text_at("starts_at") == "2027-03-28T{last_start}:00.000Z"
    }
  })
}
