// What each route reads from its query string. It refuses any other parameter (rule 12).
import error
import format
import time { Date }
import url
import server/http
import server/owned
import ./access { Bearer }
import ./fields { Name }

// The date of the classification that a caller asks for.
pub data AsOf { on: Date? = none }

pub fn AsOf.date(self) -> Date { @on else fields.today() }

pub data Period { from: Date, to: Date? = none }
pub data Question { name: Name, from: Date, to: Date? = none }

// A date that's left out means today, but an empty one is a slip, so these refuse it.
pub AsOf is http.Query { null_is_none = false }
pub Period is http.Query { null_is_none = false }
pub Question is http.Query { null_is_none = false }

const max_page_size = 100
type PageSize = Int where 1 <= it <= max_page_size

// The `after` and `limit` of a list that the database pages.
pub type Paging = owned.Wanted<max_page_size>

// The same, for a list that's filtered after it's read, which the database can't page.
pub data Window is http.Query { after: Int? = none, limit: PageSize = max_page_size }

fn names_in<T: http.Query>() -> List<Str> {
  format.names_of<T, http.InQuery>() catch _ { panic("a query's type is a record") }
}

// Each row has the query types that its routes' handlers take, so change the two together.
table parameters_of(writes: Bool, pattern: Str) -> List<Str> {
  false | "/accounts" or "/layers" or "/decisions" => names_in<Paging>()
  false | "/species" or "/specimens/:id"           => names_in<AsOf>()
  false | "/translation"                           => names_in<Question>()
  false | "/layers/:id/species"                    => names_in<AsOf>()
  false | "/layers/:id/changes"                    => names_in<Period>()
  false | "/layers/:id/specimens" or "/layers/:id/review" => names_in<AsOf>() + names_in<Window>()
  _     | _                                        => []
}

// The library ignores a query parameter that no handler reads, so a mistyped one would silently ask
// another question. This refuses it before the route runs.
pub data Strict {}

pub Strict is http.Order<Bearer> {
  fn answer(
    self,
    edit arrived: http.Arrived<Bearer>,
    steps: http.OrderSteps<Bearer>,
  ) -> http.Response {
    arrived.require_path()
    route = arrived.require_route()
    taken = parameters_of(route.writes, arrived.pattern(route))
    if stray_parameter(arrived.request().target(), taken) is some(name) {
      arrived.require_caller()  // A stranger still gets 401.
      refusal = error.bad_request("isn't a parameter of this route", code: "unknown_parameter")
      fail error.with_field(refusal, name)
    }

    arrived.run(steps, route)
  }
}

fn stray_parameter(target: Str, taken: [Str]) -> Text? {
  (_, query) = target.cut('?')
  url.parse_query(try query).first_where(parameter => not taken.has(parameter.name))?.name
}
