// The periods that a complaint's time is widened to. Each fits inside one calendar quarter, so a
// complaint is always counted where it was. A week wouldn't, which is why there's none.
import json { Json }
import sql { Row }
import time { Date }

pub type Grain = day | month | quarter
pub Grain is Json, Row

pub data Period { grain: Grain, first_day: Date }

// Returns the day, the month or the quarter that `day` is in.
pub fn Period.around(day: Date, grain: Grain) -> Period {
  claim result.grain == grain and result.covers(day)
  claim is_same_quarter(result.first_day, day)

  // What's stored of a month or a quarter says nothing more about the day.
  claim if grain != :day { result.first_day.day == 1 }
  claim if grain == :quarter { result.first_day.month is 1 | 4 | 7 | 10 }

  first_day = match grain {
    :day => day
    :month => Date { year: day.year, month: day.month, day: 1 }
    :quarter => Date { year: day.year, month: day.month - (day.month - 1) % 3, day: 1 }
  }

  Period { grain, first_day }
}

pub fn Period.covers(self, day: Date) -> Bool {
  claim if result { is_same_quarter(@first_day, day) }
  claim if @grain == :day { result == (day == @first_day) }
  claim if @grain == :month { result == (day.year_month() == @first_day.year_month()) }
  claim if @grain == :quarter { result == is_same_quarter(@first_day, day) }

  match @grain {
    :day => day == @first_day
    :month => day.year == @first_day.year and day.month == @first_day.month
    :quarter => quarter_number(day) == quarter_number(@first_day)
  }
}

pub fn Period.ends_before(self, day: Date) -> Bool {
  claim result == (@first_day < day and not @covers(day))

  match @grain {
    :day => @first_day < day
    :month => (@first_day.year, @first_day.month) < (day.year, day.month)
    :quarter => quarter_number(@first_day) < quarter_number(day)
  }
}

// Returns 2027-02-03, 2027-02 or 2027-Q1.
pub fn Period.label(self) -> Text {
  match @grain {
    :day => "{@first_day}"
    :month => "{@first_day.year_month()}"
    :quarter => "{@first_day.year.zero_pad(4)}-Q{quarter_number(@first_day) % 4 + 1}"
  }
}

// Reads a quarter's label. No complaint can be of the year 0, which Postgres doesn't have.
pub fn parse_quarter(label: Str) -> Period? {
  (digits, rest) = label.cut_text("-Q")
  month = match try rest {
    "1" => "01"
    "2" => "04"
    "3" => "07"
    "4" => "10"
    else => return none
  }

  first_day = try Date.parse("{digits}-{month}-01")
  if first_day.year == 0 { none } else { Period { grain: :quarter, first_day } }
}

// Counts quarters from the start of the year 0, so a later quarter has a larger number.
pub fn quarter_number(day: Date) -> Int { day.year * 4 + (day.month - 1) / 3 }

// The claims' own definition of a quarter, which shares nothing with the code above.
pub spec fn quarter_of_year(day: Date) -> Int {
  match day.month {
    1..=3 => 1
    4..=6 => 2
    7..=9 => 3
    else => 4
  }
}

pub spec fn is_same_quarter(a: Date, b: Date) -> Bool {
  a.year == b.year and quarter_of_year(a) == quarter_of_year(b)
}
