// Reads the heats in an address.
import ./lily { Heat }
import ./pond { Pond }

pub fn parse_heat(text: Str) -> Heat? { Heat.of(try text.to_int()) }

// Only the heats before the first bad one count, and only one for each pond.
pub fn parse_season(text: Str) -> List<Heat> {
  claim result.size <= 5

  var heats = List<Heat>()
  for word in text.split('-') {
    if heats.size == Pond.all.size { break }
    heats.push(parse_heat(word) else break)
  }

  heats
}

expect parse_season("5-10-0") == [5, 10, 0]
expect parse_season(each("5-8-11-3", "5-8--3", "5-8-", "5-8-2.5-3", "5-8-é")) == [5, 8]
expect parse_season("5-8-2-9-4-7") == [5, 8, 2, 9, 4]
expect parse_season(each("", "x", "-5", "11-5", "99999999999999999999")).is_empty()
