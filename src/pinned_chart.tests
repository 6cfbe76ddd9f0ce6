// The conversions that climbers have been shown, written out in full. Moving a grade to another
// band changes their pyramids and what their shares let through, so it has to be done here too.

// The file has a block for each system, with a line for each of its grades, easiest first.
const conversions: Str = embed "golden/conversions.txt"

// `equivalents` has what the grade converts to, by the name of each system of its family.
pub data PinnedGrade { system: Text, name: Text, band: Int, equivalents: Map<Text, Text> }

pub const pinned_grades: List<PinnedGrade> =
  conversions.split_text("\n\n").list().flat_map(read_block)

fn read_block(block: Str) -> List<PinnedGrade> {
  rows = block.lines().map(line => line.words().list())
  heading = rows[0]
  rows[1..].map(row => {
    var equivalents = Map<Text, Text>()
    for at, system in heading {
      if system != "band" { equivalents[system] = row[at] }
    }

    band = row[1].to_int() else panic("a band is a number")
    PinnedGrade { system: heading[0], name: row[0], band, equivalents }
  })
}

// Returns the system's grades, easiest first.
pub fn ladder_of(system: Str) -> List<PinnedGrade> {
  pinned_grades.filter(grade => grade.system == system)
}
