// Decides whether one map's rain takes a link down.

import ./fade { Link, Positive }
import ./grid
import ./rain_map { RainMap }

// A link, and how many decibels it can lose before it goes down.
pub data LinkMargin { link: Link, margin_db: Positive }

// What one map shows of a link. One that's down has its attenuation, unless it crosses missing
// cells.
pub type Finding = up | down(Positive?) | unknown

pub fn finding(subject: LinkMargin, map: RainMap) -> Finding {
  spec traced = grid.trace_path(map.grid, subject.link.from, subject.link.to)

  claim if traced is none { result is :unknown }

  // A link is up just when all of its rain is known, and within its margin. It's down just when the
  // rain that's known takes it above, and it only has a number if that's all of its rain.
  claim if traced is some(path) {
    db = fade.known_loss_db(subject.link, path, map)
    is_whole = not any crossing in path { fade.is_in_missing_cell(crossing, map) }
    (result is :up) == (is_whole and db.is_finite() and db <= subject.margin_db)
      and (result is :down(_)) == (db.is_finite() and db > subject.margin_db)
      and if result is :down(number) {
        number == if is_whole { some(db) } else { none }
      }
  }

  loss = fade.add_up(subject.link, map) else return :unknown
  if not loss.known_db.is_finite() { return :unknown }
  is_over = loss.known_db > subject.margin_db

  // Rain in the missing cells could only add to the loss.
  if not loss.missing.is_empty() {
    return if is_over { :down(none) } else { :unknown }
  }

  if is_over { :down(loss.known_db) } else { :up }
}
