// Decides whether one map's rain takes a link down.

import ./fade { Link, Positive }
import ./rain_map { RainMap }

// A link, and how many decibels it can lose before it goes down.
pub data LinkMargin { link: Link, margin_db: Positive }

// What one map shows of a link. One that's down has its attenuation, unless it crosses missing
// cells.
pub type Finding = up | down(F64?) | unknown

pub fn finding(subject: LinkMargin, map: RainMap) -> Finding {
  LinkMargin { link, margin_db } = subject
  match fade.reading(link, map, 0) {
    :measured(total) if total.attenuation_db > margin_db => :down(total.attenuation_db)
    :measured(_) => :up
    :missing_cells(_) if is_down_on_known_rain(subject, map) => :down(none)
    :missing_cells(_) | :off_grid | :overflow => :unknown
  }
}

// Rain in the missing cells could only add to the loss.
fn is_down_on_known_rain(subject: LinkMargin, map: RainMap) -> Bool {
  fade.known_db(subject.link, map) is some(db) and db.is_finite() and db > subject.margin_db
}
