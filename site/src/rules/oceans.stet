// The oceans to choose from: Classic, and 999 that are drawn from their numbers.
import ./atlantic
import ./drafts
import ./journey { Route }

pub const last_number = 999
pub type Number = Int where 1 <= it <= last_number

pub type Ocean = classic | numbered(Number)

// Line n says which draft each crossing of Ocean n is. tools/search finds them, which takes too
// long for a page.
const attempts_text: Str = embed "attempts.txt"
const attempts = attempts_text.lines().map(read_attempts)

fn read_attempts(line: Str) -> List<u16> {
  line.words().list().map(word => u16(word.to_int() else panic("attempts.txt has \"{word}\"")))
}

pub fn Ocean.route(self) -> Route {
  :numbered(number) = self else return atlantic.route
  List.filled_by(drafts.legs, leg => drafts.draft(number, leg, attempts[number - 1][leg]))
}

pub fn Ocean.name(self) -> Text {
  match self {
    :classic => "Classic"
    :numbered(number) => "Ocean {number}"
  }
}

// Reads a number from a link or a field. It may have zeros in front, and nothing else.
pub fn from_digits(text: Str) -> Ocean? {
  Ocean.numbered(try Number.of(try text.bytes.parse_digits(10)))
}
