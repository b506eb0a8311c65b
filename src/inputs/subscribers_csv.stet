// Reads subscribers.csv, which is the roll.
import ../roll { Period, Roll }
import ./cells { read_date, read_name, read_subscriber }
import ./sheet { Sheet }

pub fn read_roll(text: Str) -> Roll {
  listed = Sheet.read(text)
  subscriber_at = listed.column("subscriber")
  from_at = listed.column("from")
  until_at = listed.column("until")
  name_at = listed.find_column("name")
  if listed.rows.is_empty() { fail listed.headings.problem("there are no subscribers") }

  var subscribed = Roll()
  for row in listed.rows {
    subscriber =
      read_subscriber(row, subscriber_at) else fail row.problem("the row has no subscriber")
    name = read_name(row, name_at)
    if name.contains("??") {
      fail row.problem("the name's Tamil has become ??, so this wasn't saved as UTF-8")
    }

    period = Period { from: read_date(row, from_at), until: read_date(row, until_at) }
    if period.from is some(from) and period.until is some(until) and until < from {
      fail row.problem("until is before from")
    }

    subscribed.add(subscriber, name, period)
  }

  subscribed
}
