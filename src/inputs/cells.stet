// Reads the kinds of cell that more than one file has.
import time { Date }
import unicode
import ../characters { is_invisible }
import ../subscribers { Subscriber }
import ./sheet { Row }

// Returns none if the row has no number.
pub fn read_subscriber(row: Row, column: Size) -> Subscriber? {
  typed = row.cells[column]

  // Every number that begins with the same digits would be taken for one subscriber.
  if subscribers.is_abbreviated(typed) {
    fail row.problem("a spreadsheet has rounded the subscriber number to {typed}")
  }

  Subscriber.read(typed)
}

pub fn read_name(row: Row, column: Size?) -> Str {
  at = column else return ""
  unicode.trim_where(row.cells[at], is_invisible)
}

// Returns none if the cell is empty.
pub fn read_date(row: Row, column: Size) -> Date? {
  typed = row.cells[column]
  if typed.is_empty() { return none }
  date =
    Date.parse(typed) else fail row.problem("\"{typed}\" must be a real day, written as 2027-01-08")
  date
}
