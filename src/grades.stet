// Grading systems, and conversion between them.
import json { Json }
import sql { Row }

// Roped climbs and boulders are graded on different scales, which don't convert to each other.
pub type Family = roped | boulder
pub Family is Json

// `column` is the system's place in its family's chart.
pub table System | family: Family | column: Size {
  french         | :roped         | 0
  yds            | :roped         | 1
  uiaa           | :roped         | 2
  ewbank         | :roped         | 3
  font           | :boulder       | 0
  hueco          | :boulder       | 1
}

pub System is Json, Row

// Each line of a chart is a band, and grades get harder down the chart and along a cell. Saved
// ascents hold these names, so a grade may move to another band, but mustn't be renamed or removed.
const roped_chart: Str = """
  1       | 5.0         | I             | 1 2 3 4
  2       | 5.1 5.2     | II            | 5 6 7
  3       | 5.3         | III- III III+ | 8 9
  4a      | 5.4         | IV- IV        | 10 11
  4b      | 5.5         | IV+           | 12
  4c      | 5.6         | V- V          | 13
  5a 5a+  | 5.7         | V+            | 14 15
  5b 5b+  | 5.8         | VI-           | 16
  5c 5c+  | 5.9         | VI            | 17
  6a      | 5.10a       | VI+           | 18
  6a+     | 5.10b       | VII-          | 19
  6b 6b+  | 5.10c 5.10d | VII           | 20
  6c      | 5.11a 5.11b | VII+          | 21 22
  6c+     | 5.11c       | VIII-         | 23
  7a      | 5.11d       | VIII          | 24
  7a+ 7b  | 5.12a 5.12b | VIII+         | 25 26
  7b+     | 5.12c       | IX-           | 27
  7c      | 5.12d       | IX            | 28
  7c+ 8a  | 5.13a 5.13b | IX+           | 29
  8a+     | 5.13c       | X-            | 30
  8b      | 5.13d       | X             | 31
  8b+ 8c  | 5.14a 5.14b | X+            | 32 33
  8c+     | 5.14c       | XI-           | 34
  9a      | 5.14d       | XI            | 35
  9a+ 9b  | 5.15a 5.15b | XI+           | 36 37
  9b+     | 5.15c       | XII-          | 38
  9c      | 5.15d       | XII           | 39
  """

const boulder_chart: Str = """
  3       | VB
  4 4+    | V0
  5       | V1
  5+      | V2
  6A 6A+  | V3
  6B 6B+  | V4
  6C 6C+  | V5
  7A      | V6
  7A+     | V7
  7B 7B+  | V8
  7C      | V9
  7C+     | V10
  8A      | V11
  8A+     | V12
  8B      | V13
  8B+     | V14
  8C      | V15
  8C+     | V16
  9A      | V17
  """

fn read_column(system: System) -> List<List<Text>> {
  chart = match system.family {
    :roped => roped_chart
    :boulder => boulder_chart
  }

  chart.lines().map(line => {
    cell = line.split('|').get(system.column) else panic("a chart has a column for each system")
    cell.words().map(name => "{name}")
  })
}

const columns: List<List<List<Text>>> = System.all.map(read_column)

// Returns the names of the system's grades in each band, easiest first.
pub fn System.bands(self) -> [List<Text>] { columns[Int(self)] }

// `step` is the grade's place among its system's grades in that band.
pub type Grade { pub readonly system: System, pub readonly band: Size, pub readonly step: Size }
  where band < system.bands().size and step < system.bands()[band].size

pub Grade is Equal

pub fn Grade.name(self) -> Str { @system.bands()[@band][@step] }

spec fn is_rising(grades: [Grade]) -> Bool {
  every at in 1..grades.size { grades[at - 1].is_easier_than(grades[at]) }
}

// Returns all of the system's grades, easiest first.
pub fn System.grades(self) -> List<Grade> {
  claim every grade: Grade { result.has(grade) == (grade.system == self) }
  claim is_rising(result)

  var grades = List<Grade>()
  for band, names in @bands() {
    for step in 0..names.size {
      invariant every grade: Grade {
        grades.has(grade)
          == (grade.system == self
            and (grade.band < band or (grade.band == band and grade.step < step)))
      }

      invariant is_rising(grades)

      grades.push(Grade { system: self, band, step })
    }
  }

  grades
}

// Finds a grade by its name, in either case.
pub fn System.grade_named(self, name: Str) -> Grade? {
  for band, names in @bands() {
    if names.find_where(known => known.equals_no_case_ascii(name)) is some(step) {
      return Grade { system: self, band, step }
    }
  }

  none
}

// Compares two grades of one system.
pub fn Grade.is_easier_than(self, other: Grade) -> Bool {
  @band < other.band or (@band == other.band and @step < other.step)
}

// Returns none if one system is for roped climbs and the other is for boulders.
pub fn Grade.convert(self, to: System) -> Grade? {
  claim never panics
  claim (result is not none) == (@system.family == to.family)
  claim if result is some(converted) { converted.system == to and converted.band == @band }

  if @system.family != to.family { return none }
  step = matching_step(@step, @system.bands()[@band].size, to.bands()[@band].size)
  Grade { system: to, band: @band, step }
}

const max_steps = 4  // in the fullest cell of a chart

// A band is cut into `from` equal steps, and also into `to`. This returns the one of the second cut
// that holds the middle of `step`. On an edge it's the easier, so a conversion doesn't flatter.
fn matching_step(step: Size, from: Size, to: Size) -> Size {
  require step < from <= max_steps and 0 < to <= max_steps
  claim result < to
  claim if from == to { result == step }

  ((2 * step + 1) * to - 1) / (2 * from)
}

pub proof fn a_harder_grade_never_maps_below_an_easier(easier: Grade, harder: Grade, to: System) {
  require easier.system == harder.system and easier.is_easier_than(harder)

  claim if easier.convert(to) is some(low) and harder.convert(to) is some(high) {
    not high.is_easier_than(low)
  }
}

pub proof fn a_round_trip_stays_in_its_band(grade: Grade, to: System) {
  claim if grade.convert(to) is some(there) {
    there.convert(grade.system) is some(back)
      and back.system == grade.system
      and back.band == grade.band
  }
}

pub proof fn a_grade_is_unchanged_in_its_own_system(grade: Grade) {
  claim grade.convert(grade.system) == grade
}
