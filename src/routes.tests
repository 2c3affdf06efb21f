import json
import url
import server/scenarios { Reply, TestClient, anonymous, move_clock }
import server/test_db
import ./scenes {
  Terms, admin, impose, issue_night, send_proposal, with_railway_at_noon, with_token,
}

with scenarios

test "a request isn't carried out as if part of it hadn't been sent" {
  with_railway_at_noon((cal, eve) => {
    _ = impose(cal, eve, Terms {
      starts_at: "2027-03-02T08:00:00Z",
      ends_at: "2027-03-02T16:00:00Z",
    })

    _ = send_proposal(eve)
    issue = "/tracks/1/nights/2027-03-01/issue"
    expect cal.post(issue, "").status() == 201

    for (path, body) in [
      ("/restrictions/1/lift?at=2027-04-01T00:00:00Z", ""),
      ("/restrictions/1/lift", `{"at": "2027-04-01T00:00:00Z"}`),
      ("/restrictions/1/lift", "later"),
      ("/restrictions/2/approve", `{"speed": 20}`),
    ] {
      expect cal.post(path, body).status() == 400
    }

    expect cal.post("/restrictions/1/lift", "later").text_at("error") == "this route reads no body"
    expect cal.post("{issue}?preview=true", "").status() == 400
    expect eve.get("/restrictions/1").text_at("status") == "approved"
    expect eve.get("/restrictions/2").text_at("status") == "proposed"
    expect eve.get("/tracks/1/lists").int_at("items.size") == 1

    signs = eve.get("/tracks/1/signs?time=2027-03-02T09:00:00Z")
    expect signs.status() == 400 and signs.text_at("field") == "time"
    expect eve.post("/restrictions/1/lift?at=2027-04-01T00:00:00Z", "").status() == 403
    expect cal.post("/restrictions/1/lift", `{}`).status() == 200
    expect cal.post("/restrictions/2/approve", "").status() == 200
  })
}

test "the health check takes any query, and a GET's body is ignored" {
  with_railway_at_noon((_, eve) => {
    expect anonymous().get("/healthz?x=1").status() == 200
    reply = eve.call("GET", "/tracks/1", `{"x": 1}`)
    expect reply.status() == 200 and reply.body == eve.get("/tracks/1").body
  })
}

// ## Every route
// These find each route by themselves. One that's added later is taken to read nothing but its
// path, until it's listed here.

table names_read(route: Str) -> Str {
  "GET /accounts" or "GET /tracks" => "after limit"
  "GET /tracks/:id/restrictions"   => "after limit status direction"
  "GET /tracks/:id/lists"          => "after limit night"
  "GET /tracks/:id/profile"        => "direction at"
  "GET /tracks/:id/signs"          => "at"
  else                             => ""
}

fn body_read(route: Str) -> Text {
  match route {
    "POST /accounts" => `{"name":"Cy","role":"crew"}`
    "PUT /braking-table" => `{"rows":[{"from_speed":160,"to_speed":0,"distance_m":2500}]}`
    "POST /tracks" => `{"name":"Loop","from_m":0,"to_m":900,"line_speed":40}`
    "POST /tracks/:id/restrictions" => json.encode(Terms {})
    "POST /restrictions/:id/repeat" => `{"shifts":[{"starts_at":"2027-03-09T00:00:00Z"}]}`
    else => ""
  }
}

// A request that would succeed as it is. `outsider` has a role that may not send it, if there is
// one.
data Sample { route: Text, method: Text, path: Text, sender: TestClient, outsider: TestClient? }

fn Sample.send(self, client: TestClient, query: Str, body: Str) -> Reply {
  needed = if @path.ends_with("profile") and not query.starts_with("direction=") {
    "direction=increasing&"
  } else {
    ""
  }

  client.call(@method, "{@path}?{needed}{query}", body)
}

fn for_each_route(scene: fn(Sample)) {
  with_railway_at_noon((cal, eve) => {
    _ = issue_night(cal)
    spare = admin().post("/accounts", body_read("POST /accounts")).int_at("id")
    for (method, pattern) in scenarios.served_routes().filter(one => one.1 != "/healthz") {
      is_for_admin = pattern.starts_with("/accounts")
      is_for_engineer = pattern.ends_with("/restrictions") or pattern.ends_with("/withdraw")
      id = if is_for_admin {
        spare
      } else if pattern.ends_with("/lift") {
        impose(cal, eve)
      } else if pattern.starts_with("/restrictions") {
        send_proposal(eve).int_at("id")
      } else {
        1
      }

      scene(Sample {
        route: "{method} {pattern}",
        method,
        path: pattern
          .replace(":id", "{id}")
          .replace(":night", "2027-03-01")
          .replace(":number", "1"),
        sender: if is_for_admin { admin() } else if is_for_engineer { eve } else { cal },
        outsider: if is_for_admin {
          some(cal)
        } else if method != "GET" {
          some(admin())
        } else {
          none
        },
      })
    }
  })
}

fn all_rows() -> List<List<Text?>> {
  test_db.rows("""
    select one::text from account one union all select one::text from track one
    union all select one::text from restriction one union all select one::text from braking one
    union all select one::text from sign_list one order by 1
    """)
}

// It gets 400 and changes nothing, and a bad token or the wrong role is refused for that instead.
fn Sample.refusal(self, query: Str, body: Str) -> Reply {
  before = all_rows()
  reply = @send(@sender, query, body)
  expect reply.status() == 400
  expect @send(with_token("mal", "a token that was never issued"), query, body).status() == 401
  if @outsider is some(other) { expect @send(other, query, body).status() == 403 }
  expect all_rows() == before
  reply
}

const queries: List<Text> = [
  "after=", "limit=5", "status=approved", "direction=increasing", "night=2027-03-01",
  "at=2027-04-01T00:00:00Z", "%61t=", "At=", "at+=", "id=1", "preview", "%C3%A9=1",
]

test "every route takes the query names that it reads, and refuses any other by name" {
  set_time_limit(120s)
  for_each_route(sample => {
    body = body_read(sample.route)
    for query in queries {
      name = url.parse_query(query)[0].name
      if names_read(sample.route).words().has(name) {
        expect sample.send(sample.sender, query, body).status() == 200
        expect sample.refusal("{query}&extra=1", body).text_at("field") == "extra"
      } else {
        expect sample.refusal(query, body).text_at("field") == name
      }
    }

    _ = sample.refusal("=later", body)
    expect sample.send(sample.sender, "", body).status() is 200 | 201
  })
}

test "every write refuses a body, or a part of one, that it doesn't read" {
  set_time_limit(120s)
  nothing = each("", `{}`, " \{ }\n")
  for_each_route(sample => {
    if sample.method == "GET" { return }

    for unread in [
      `{"at":"2027-04-01T00:00:00Z"}`,
      `{"at":null}`,
      "at=now",
      "[]",
      "null",
      `""`,
      " ",
      `{}{}`,
      `{`,
    ] {
      _ = sample.refusal("", unread)
    }

    body = body_read(sample.route)
    for at, byte in body.bytes {
      if byte == '{' {
        _ = sample.refusal("", "{body[..at + 1]}\"extra\":1,{body[at + 1..]}")
      }
    }

    expect sample.send(sample.sender, "", if body.is_empty() { nothing } else { body })
      .status() is 200 | 201
  })
}
