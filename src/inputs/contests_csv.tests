import time { Date }
import ./sheet { refusal }
import ./subscribers_csv { roll_of }

pub fn contests(rows: Str) -> List<Listing> {
  read_contests("contest,fund,shares,entry_limit\n{rows}", none)
}

test "a contest's terms are read" {
  terms = Terms { name: "வாரம் 1", added: 25000, shares: [50, 30, 20] }
  expect contests("வாரம் 1, 25000 ,50 30 20,3") == [Listing { terms, entry_limit: 3 }]
}

test "wrong terms are refused" {
  for fund in ["", "-1", "10.50", "9223372036854775808"] {
    expect refusal(() => contests("a,{fund},100,1")).starts_with("2: the fund must")
  }

  for shares in ["", "50 30", "60 50", "100 0", "110 -10"] {
    expect refusal(() => contests("a,1,{shares},1")).starts_with("2: the shares must")
  }

  expect refusal(() => contests("a,1,100,0")) == "2: the entry limit must be 1 or more"
  expect refusal(() => contests("../a,1,100,1")) == "2: a contest must be named as its folder is"
  expect refusal(() => contests("a,1,100,1\nA,1,100,1")) == "3: A is listed twice"
}

fn rounded_contests(rows: Str) -> List<Listing> {
  read_contests("contest, Round_To ,fund,shares,entry_limit\n{rows}", none)
}

test "each contest has its own round_to, which is 1 if it isn't given" {
  listed = rounded_contests("a, 10 ,1,100,1\nb,,1,100,1\nc, ,1,100,1\nd,1,1,100,1\ne,7,1,100,1")
  expect listed.map(row => row.terms.round_to) == [10, 1, 1, 1, 7]
  expect contests("a,1,100,1")[0].terms.round_to == 1
}

test "a wrong round_to is refused" {
  typed =
    each("0", "-10", "2.5", "ten", "₹10", "\"1,000\"", "௧௦", "\u{200c}", "9223372036854775808")
  expect refusal(() => rounded_contests("a,10,1,100,1\nb,{typed},1,100,1"))
    == "3: round_to must be whole rupees, 1 or more, such as 10"
}

test "two round_to columns are refused" {
  expect refusal(() => read_contests("contest,fund,shares,entry_limit,round_to,ROUND_TO", none))
    == "1: two columns are headed \"round_to\""
}

pub fn dated_contests(rows: Str) -> List<Listing> {
  read_contests("contest,fund,shares,entry_limit,date\n{rows}", Frozen.of(roll_of("S1,,,")))
}

test "with a roll, every contest has its own date" {
  listed = dated_contests("a,1,100,1,2028-02-29\nb,1,100,1,2000-02-29")
  expect listed.map(row => row.roll?.date) == [Date.of(2028, 2, 29), Date.of(2000, 2, 29)]
  expect refusal(() => dated_contests("a,1,100,1,2027-01-08\nb,1,100,1,"))
    == "3: with a roll, every contest needs a date"
}

test "without a roll, dates aren't looked at" {
  expect read_contests("contest,date,fund,shares,entry_limit,date\na,soon,1,100,1,", none)
    == contests("a,1,100,1")
}
