import server/access_test { Customer }
import server/scenarios
import ./scenes {
  Terms, Times, admin, new_account, new_track, preview_night, put_table, send_issue, send_proposal,
  send_repeat, with_server,
}

with scenarios

fn set_up_staff(name: Str) -> Customer {
  (cal, eve) =
    (new_account("{name} controls", "controller"), new_account("{name} proposes", "engineer"))
  cy = new_account("{name} installs", "crew")
  _ = put_table(cal)
  track = new_track(cal, name).int_at("id")
  for verb in ["approve", "approve", "reject", "withdraw", "", ""] {
    id = send_proposal(eve, Terms { job: name }, track).int_at("id")
    if not verb.is_empty() {
      _ = (if verb == "withdraw" { eve } else { cal }).post("/restrictions/{id}/{verb}", "")
    }
  }

  original = send_proposal(eve, Terms { job: name }, track).int_at("id")
  _ = send_repeat(cal, original, [Times { starts_at: "2027-03-02T22:00:00Z" }])
  _ = send_issue(cal, "2027-03-01", track)
  _ = preview_night(cy, "2027-03-02", track)
  Customer {
    people: [cal, eve, cy],
    staff: [admin()],
    staff_only: ["/accounts", "/accounts/*"],
    refused: [
      (cy, "POST PUT PATCH DELETE /*"),
      (admin(), "POST PUT PATCH DELETE /* except /accounts /accounts/*"),
      (cal, "POST /tracks/:id/restrictions /restrictions/:id/withdraw"),
      (
        eve,
        "POST PUT PATCH DELETE /* except /tracks/:id/restrictions /restrictions/:id/withdraw /restrictions/:id/repeat",
      ),
    ],
  }
}

// This finds each route by itself, including any that's added later.
test "no route lets a stranger in, or a role write what it shouldn't" {
  set_time_limit(5m)
  access_test.run(with_server, set_up_staff, [:shared("/*")])
}
