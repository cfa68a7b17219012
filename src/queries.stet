// The library ignores a query parameter that no handler reads, so a mistyped one would silently ask
// another question. This refuses it before the route runs.
import error
import url
import server/http
import ./access { Bearer }

// The parameters that each route's handler reads.
table parameters_of(writes: Bool, pattern: Str) -> List<Text> {
  false | "/accounts" or "/layers" or "/decisions" => ["after", "limit"]
  false | "/species" or "/specimens/:id"           => ["on"]
  false | "/translation"                           => ["name", "from", "to"]
  false | "/layers/:id/species"                    => ["on"]
  false | "/layers/:id/changes"                    => ["from", "to"]
  false | "/layers/:id/specimens" or "/layers/:id/review" => ["on", "after", "limit"]
  _     | _                                        => []
}

pub data Strict {}

pub Strict is http.Order<Bearer> {
  fn answer(
    self,
    edit arrived: http.Arrived<Bearer>,
    steps: http.OrderSteps<Bearer>,
  ) -> http.Response {
    arrived.require_path()
    route = arrived.require_route()
    taken = parameters_of(route.writes, arrived.pattern(route))
    if stray_parameter(arrived.request().target(), taken) is some(name) {
      arrived.require_caller()  // A stranger still gets 401.
      refusal = error.bad_request("isn't a parameter of this route", code: "unknown_parameter")
      fail error.with_field(refusal, name)
    }

    arrived.run(steps, route)
  }
}

fn stray_parameter(target: Str, taken: [Text]) -> Text? {
  (_, query) = target.cut('?')
  url.parse_query(try query).first_where(parameter => not taken.has(parameter.name))?.name
}
