// How an ascent is written in a row of a sheet.
import ./ascents { Ascent }
import ./formulas

pub type Column =
  | date
  | crag
  | route
  | discipline
  | outdoors
  | system
  | grade
  | style
  | falls
  | rests

pub fn cells_of(ascent: Ascent) -> List<Text> {
  Column.all.map(column => match column {
    :date => "{ascent.date}"
    :crag => formulas.marked(ascent.crag)
    :route => formulas.marked(ascent.route)
    :discipline => "{ascent.discipline.name}"
    :outdoors => "{ascent.outdoors}"
    :system => "{ascent.system.name}"
    :grade => "{ascent.grade}"
    :style => "{ascent.style.name}"
    :falls => "{ascent.falls}"
    :rests => "{ascent.rests}"
  })
}
