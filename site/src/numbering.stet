// Each cave is known by a number, from which it's carved.
import unicode

pub const last_cave = 9999

pub type CaveNumber = Int where 1 <= it <= last_cave

pub fn after(number: CaveNumber) -> CaveNumber {
  claim result == (if number == 9999 { 1 } else { number + 1 })

  number % last_cave + 1
}

// The cave whose number someone has typed, if there is one.
pub fn parse(typed: Str) -> CaveNumber? { CaveNumber.of(try unicode.trim(typed).parse_digits(10)) }

expect parse("1") == 1 and parse("9999") == 9999 and parse(" 012 ") == 12

expect ["0", "10000", "2.5", "nr", "", "-1", "1e3", "1 2", "9".repeat(30)].all(
  typed => parse(typed) is none
)
