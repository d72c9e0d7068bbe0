// The years on the dial, and the cycles that broods keep.
import json { Json }

pub const first_year = 1900
pub const last_year = 2040

pub type Year = Int where first_year <= it <= last_year

pub table Cycle | years: Int {
  thirteen      | 13
  seventeen     | 17
}

Cycle is Json

// A cycle, and any one year in which it comes round.
pub data Rhythm { cycle: Cycle, anchor: Year }

pub fn nearest_year(year: Int) -> Year { year.clamp(first_year, last_year) }

pub fn Rhythm.is_due(self, year: Year) -> Bool {
  claim if @cycle == :thirteen { result == ((year - @anchor) % 13 == 0) }
  claim if @cycle == :seventeen { result == ((year - @anchor) % 17 == 0) }

  (year - @anchor).floor_mod(@cycle.years) == 0
}

// Every year on the dial in which it comes round, in order.
pub fn Rhythm.years(self) -> List<Year> {
  claim every year: Year { result.has(year) == @is_due(year) }

  var due = List<Year>()
  for year in first_year..=last_year {
    if @is_due(year) { due.push(year) }
  }

  due
}

// The two cycles only realign after 221 years, which is longer than the dial. So two years of
// listening are always enough to tell which one a brood keeps.
pub proof fn two_years_settle_a_cycle(first: Year, second: Year) {
  require first != second
  claim not (Rhythm { cycle: :thirteen, anchor: first }.is_due(second)
    and Rhythm { cycle: :seventeen, anchor: first }.is_due(second))
}

expect Rhythm { cycle: :seventeen, anchor: 2021 }.years()
  == [1902, 1919, 1936, 1953, 1970, 1987, 2004, 2021, 2038]

expect Rhythm { cycle: :thirteen, anchor: 1900 }.years()
  == [1900, 1913, 1926, 1939, 1952, 1965, 1978, 1991, 2004, 2017, 2030]
