// The route that shows the grading systems, and how their grades line up.
import json { Json }
import server/http { Anyone }
import server/verbs { Verbs }
import ./grades { Family, System }

pub fn add_routes(edit router: http.Router<Text>) { router.read("GET /systems", list_systems) }

data Chart is Json { system: System, family: Family, bands: List<List<Text>> }

fn list_systems(_: Anyone) -> List<Chart> {
  System.all.map(system => Chart { system, family: system.family, bands: copy system.bands() })
}
