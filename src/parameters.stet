// Which query parameters each route takes. The library ignores any that a handler doesn't read, so
// a misnamed condition would be dropped, and a misspelled preview would import.
import error
import url
import server/http

// A route that isn't listed takes none.
fn takes(pattern: Str, writes: Bool, name: Str) -> Bool {
  match pattern {
    "/ascents" | "/shares" | "/climbers" if not writes => name is "after" | "limit"
    "/ascents.csv" if writes => name == "preview"
    "/pyramid" | "/pyramid.csv" | "/climbers/:name/pyramid" | "/climbers/:name/pyramid.csv" =>
      name is "system" | "condition"
    "/systems" | "/join" | "/login" | "/logout" => true
    else => false
  }
}

// The library's usual order of refusals, with a 400 for a stray parameter after the 401.
pub data RefuseStrays {}

pub RefuseStrays is http.Order<Text> {
  fn answer(self, edit arrived: http.Arrived<Text>, steps: http.OrderSteps<Text>) -> http.Response {
    arrived.require_path()
    route = arrived.require_route()
    arrived.require_caller()
    for sent in sent_with(arrived.request()) {
      if not takes(arrived.pattern(route), route.writes, sent.name) {
        fail error.with_field(error.bad_request("this request takes no such parameter"), sent.name)
      }
    }

    arrived.run(steps, route)
  }
}

pub fn sent_with(request: http.Request) -> List<url.Param> {
  (_, query) = request.target().cut('?')
  url.parse_query(query else "")
}
