// A climb's discipline, and the style in which it was climbed.
import json { Json }
import sql { Row }
import ./grades { Family }

pub table Discipline | family: Family {
  sport              | :roped
  trad               | :roped
  boulder            | :boulder
}

pub Discipline is Json, Row

// An attempt didn't reach the top.
pub type Style = onsight | flash | redpoint | top_rope | attempt
pub Style is Json, Row
