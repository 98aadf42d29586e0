// Setting and reading a day's terms.
import server/scenarios { anonymous }
import ./helpers {
  People, is_refused, nominate, terms_with_reduction, tomorrow, usual_terms, usual_terms_shown,
  with_market,
}

test "the operator sets a day's terms, and traders read them" with scenarios {
  with_market((People { operator, ann, .. }) => {
    shown = ann.get(tomorrow)
    expect shown.json_at("terms") == usual_terms_shown
    expect shown.int_at("periods") == 24
      and shown.text_at("starts_at") == "2027-03-01T23:00:00.000Z"
    expect operator.put("/days/2027-03-28", usual_terms).int_at("periods") == 23

    expect ann.put(tomorrow, usual_terms).status() == 403
    expect anonymous().get(tomorrow).status() == 401
    expect ann.get("/days/2027-03-03").status() == 404
    expect operator.put("/days/2027-02-30", usual_terms).status() == 404
    expect operator.put("/days/9999-12-31", usual_terms).status() == 404
  })
}

test "bad terms are refused" with scenarios {
  with_market((People { operator, .. }) => {
    expect is_refused(
      operator.put(tomorrow, usual_terms.replace("bo", "cy")),
      400,
      "unknown_trader",
    )
    too_late = terms_with_reduction(`{"first_period":24,"last_period":25,"forward":0}`)
    expect is_refused(operator.put(tomorrow, too_late), 400, "no_such_period")

    for bad in [
      usual_terms.replace(":60,", ":45,"),
      usual_terms.replace("600", "-1"),
      usual_terms.replace("600", "600.5"),
      usual_terms.replace(":3,", ":-3,"),
      terms_with_reduction(`{"first_period":3,"last_period":2,"forward":0}`),
    ] {
      expect operator.put(tomorrow, bad).status() == 400
    }

    expect operator.get(tomorrow).json_at("terms") == usual_terms_shown
  })
}

test "new terms can't strand a nomination" with scenarios {
  with_market((People { operator, bo, .. }) => {
    expect nominate(bo, tomorrow, [1]).status() == 200
    expect is_refused(operator.put(tomorrow, usual_terms.replace(":60,", ":15,")), 409, "nominated")
    expect is_refused(operator.put(tomorrow, usual_terms.replace(`,"bo":1`, "")), 409, "nominated")
    expect operator.put(tomorrow, usual_terms.replace(`"ann":3,"bo":1`, `"bo":0`)).status() == 200
  })
}
