// Which query parameters each route takes. The library ignores any that a handler doesn't read, so
// a misnamed condition would be dropped, and a misspelled preview would import.
import error
import url
import server/http

type QueryRule = ignores_all | takes_only(List<Text>)

// A route that isn't listed takes none. /healthz needs no entry, since the library answers a health
// check without asking `RefuseStrays`.
fn rule_for(pattern: Str, writes: Bool) -> QueryRule {
  match pattern {
    "/ascents" | "/shares" | "/climbers" if not writes => :takes_only(["after", "limit"])
    "/ascents.csv" if writes => :takes_only(["preview"])
    "/pyramid" | "/pyramid.csv" | "/climbers/:name/pyramid" | "/climbers/:name/pyramid.csv" =>
      :takes_only(["system", "condition"])
    "/systems" | "/join" | "/login" | "/logout" => :ignores_all
    else => :takes_only([])
  }
}

// The library's usual order of refusals, with a 400 for a stray parameter after the 401.
pub data RefuseStrays {}

pub RefuseStrays is http.Order<Text> {
  fn answer(self, edit arrived: http.Arrived<Text>, steps: http.OrderSteps<Text>) -> http.Response {
    arrived.require_path()
    route = arrived.require_route()
    arrived.require_caller()
    if rule_for(arrived.pattern(route), route.writes) is :takes_only(names)
        and sent_with(arrived.request()).first_where(sent => not names.has(sent.name))
          is some(stray) {
      fail error.with_field(error.bad_request("this request takes no such parameter"), stray.name)
    }

    arrived.run(steps, route)
  }
}

// Returns each value that was sent under this name, in order.
pub fn values_of(request: http.Request, name: Str) -> List<Text> {
  sent_with(request).filter(sent => sent.name == name).map(sent => sent.value)
}

fn sent_with(request: http.Request) -> List<url.Param> {
  (_, query) = request.target().cut('?')
  url.parse_query(query else "")
}
