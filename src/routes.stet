// Adds routes as the library's verbs do, but each refuses input that its handler doesn't read. The
// library would ignore that, and so do something other than what the caller meant.
import error
import format
import json
import serving
import url
import server/db { Tx }
import server/http { Input }
import server/marks
import server/repeats
import server/row_ids
import server/verbs { Caller, Outcome, Route, Verbs }

// W is the handler's first parameter, and `..A` stands for those that are read from the request.

pub inline fn read<W: Caller<Text>, A: record of Input + Named, R: http.Reply>(
  edit router: http.Router<Text>,
  route: Route<http.Reads, Text, Understood<W, A>, A, R>,
  handler: exposed fn(W, ..A) -> R fails error.Error allowing serving.Traceless and marks.InRead,
) {
  from handler

  router.read(route, (by: Understood<W, A>, ..inputs) => handler(by.caller, ..inputs))
}

pub inline fn query<W: Caller<Text>, A: record of Input + Named, R: http.Reply>(
  edit router: http.Router<Text>,
  route: Route<http.Reads, Text, Understood<W, A>, A, R>,
  handler: readonly fn(W, edit Tx, ..A) -> R fails error.Error allowing serving.Reads,
) {
  from handler

  router.query(
    route,
    (by: Understood<W, A>, edit tx: Tx, ..inputs) => handler(by.caller, edit tx, ..inputs),
  )
}

pub inline fn change<W: Caller<Text>, A: record of Input + Named, R: row_ids.Searchable + Outcome of db.Recorded>(
  edit router: http.Router<Text>,
  route: Route<http.Writes, Text, Understood<W, A>, A, R>,
  handler: pure fn(W, edit Tx, ..A) -> R fails error.Error allowing marks.InTx,
  key: repeats.Use = :optional,
) {
  from handler

  _ = body_input<A>
  router.change(
    route,
    (by: Understood<W, A>, edit tx: Tx, ..inputs) => handler(by.caller, edit tx, ..inputs),
    key,
  )
}

// ## The query

// A caller who passes W's check, and then has no name in their query but those that the inputs A
// read.
pub check Understood<W, A> { caller: W }

pub data Sent { request: http.Request }

pub Understood<W: Caller<Text>, A: record of Input + Named> is Caller<Text> {
  checks = W.checks
  role = W.role
  may_write = W.may_write
  fn enter(by: W.By, request: http.Request) { W.enter(by, request) }
  fn rank(self) -> Int { @caller.rank() }

  fn admit(take by: W.By, sent: Sent, edit tx: W.Tx) -> Understood<W, A> {
    caller = W.admit(by, no_inputs<W.Given>, edit tx)
    for one in url.parse_query(sent.request.target().cut('?').1 else "") {
      if not reads_name<A>(one.name) {
        fail error.with_field(error.bad_request("isn't read by this route"), one.name)
      }
    }

    Understood { caller }
  }
}

// It's a constant, so a caller that needs more than its token stops the build.
const no_inputs<G: record of Input>: G = G { for _ => panic("give `Sent` what this caller reads") }

// The names that an input reads from the query.
pub trait Named { const query_names: List<Str> }

every http.Query is Named {
  query_names = format.names_of<Self, http.InQuery>()
}

every other type is Named {
  query_names = []
}

fn reads_name<A: record of Input + Named>(name: Str) -> Bool {
  for _<F> in A {
    if F.query_names.has(name) { return true }
  }

  false
}

// ## The body
// The library already refuses a field that a body's record doesn't have.

// A write that has no use for a body takes this, which accepts none or `{}`.
pub data NoBody {}

data NoFields is json.Json {}

pub NoBody is Input {
  source = :body
  fn read(request: http.Request, _name: Str) -> NoBody {
    body = request.any_sent().body()
    if not body.is_empty() {
      _ = json.decode_strict<NoFields>(body) catch _ {
        fail error.bad_request("this route reads no body")
      }
    }

    NoBody {}
  }
}

// Naming this stops the build unless one of the inputs A is the body.
const body_input<A: record of Input>: Str = find_body<A>()

fn find_body<A: record of Input>() -> Str {
  var found: Str? = none
  for part<F> in A {
    if F.source == :body { found = part.name }
  }

  found else fail Refused { message: "A write that reads no body takes a `routes.NoBody`." }
}
