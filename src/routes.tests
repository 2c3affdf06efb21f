import server/scenarios { move_clock }
import ./scenes { Terms, impose, send_proposal, with_railway_at_noon }

with scenarios

test "a request isn't carried out as if part of it hadn't been sent" {
  with_railway_at_noon((cal, eve) => {
    _ = impose(cal, eve, Terms {
      starts_at: "2027-03-02T08:00:00Z",
      ends_at: "2027-03-02T16:00:00Z",
    })

    _ = send_proposal(eve)
    issue = "/tracks/1/nights/2027-03-01/issue"
    expect cal.post(issue, "").status() == 201

    for (path, body) in [
      ("/restrictions/1/lift?at=2027-04-01T00:00:00Z", ""),
      ("/restrictions/1/lift", `{"at": "2027-04-01T00:00:00Z"}`),
      ("/restrictions/1/lift", "later"),
      ("/restrictions/2/approve", `{"speed": 20}`),
    ] {
      expect cal.post(path, body).status() == 400
    }

    expect cal.post("{issue}?preview=true", "").status() == 400
    expect eve.get("/restrictions/1").text_at("status") == "approved"
    expect eve.get("/restrictions/2").text_at("status") == "proposed"
    expect eve.get("/tracks/1/lists").int_at("items.size") == 1

    signs = eve.get("/tracks/1/signs?time=2027-03-02T09:00:00Z")
    expect signs.status() == 400 and signs.text_at("field") == "time"
    expect eve.post("/restrictions/1/lift?at=2027-04-01T00:00:00Z", "").status() == 403
    expect cal.post("/restrictions/1/lift", `{}`).status() == 200
    expect cal.post("/restrictions/2/approve", "").status() == 200
  })
}
