import sim
import ./samples { formats }

test "a format has to fit the whole line" {
  log = formats([`%{word}-{digits}-{word}: {any}`])
  expect any_fits(log, "%LINK-3-UPDOWN: Interface Serial0, changed state to up")
  expect any_fits(log, "%SYS-SP-5-RESTART: ")
  expect not any_fits(log, " %LINK-3-UPDOWN: up")
  expect not any_fits(log, "%LINK--UPDOWN: up")
  expect not any_fits(log, "%LI NK-3-UPDOWN: up")
  expect any_fits(formats([`a{spaces}{{b}`]), `a   {b}`)
}

test "what isn't a format is refused" {
  expect parse(each("", `{any}`, `{any}{any}`, `a{number}`, `a{any`)) is none
}

test "a message is found wherever it could begin" {
  expect starts(formats([`[{digits}] {any}`]), "a[1[23] up") == [3]
  expect starts(formats([`{digits}: up`, `%{any}`]), "a%10: up") == [1, 2, 3]
}

test "a prompt ends at the first place that it could" {
  prompts = formats([`{word}#`, `{word}>`])
  expect shortest_head(prompts, "R1(config)#a#b") == 11
  expect shortest_head(prompts, "R1>a#") == 3
  expect shortest_head(prompts, "two words#") is none
}

test "a long line with many near matches takes no longer than its length" {
  expect not any_fits(formats([`{any}a{any}a{any}a{any}a{any}b`]), "a".repeat(30_000))
}

table Letter | text: Str {
  a          | "a"
  capital    | "M"
  one        | "1"
  space      | " "
}

type Piece = letter(Letter) | anything | word | letters | digits | spaces | month

// Tries every way to share the line out among the pieces.
fn plainly_fits(pieces: [Piece], line: [u8]) -> Bool {
  first = pieces.first() else return line.is_empty()
  for size in 0..=line.size {
    head = line[..size]
    head_fits = match first {
      :letter(letter) => head == letter.text
      :anything => true
      :word => size > 0 and not head.has(' ')
      :letters => size > 0 and head.all(byte => byte.is_letter())
      :digits => size > 0 and head.all(byte => byte.is_digit())
      :spaces => size > 0 and head.all(byte => byte == ' ')
      :month => size == 3 and head[0] == 'M' and head.all(byte => byte.is_letter())
    }

    if head_fits and plainly_fits(pieces[1..], line[size..]) { return true }
  }

  false
}

fn Piece.source(self) -> Text {
  match self {
    :letter(letter) => letter.text
    :anything => `{any}`
    :word => `{word}`
    :letters => `{letters}`
    :digits => `{digits}`
    :spaces => `{spaces}`
    :month => `{month}`
  }
}

type Pieces = List<Piece> where it.size <= 4
type Letters = List<Letter> where it.size <= 8

fn text_of(letters: [Letter]) -> List<u8> {
  letters.map(letter => letter.text).join("").into_bytes()
}

test "matching agrees with a search of every split" (pieces: Pieces, letters: Letters) {
  line = text_of(letters)
  format = parse(pieces.map(piece => piece.source()).join(""))
  expect (format is none) == plainly_fits(pieces, [])
  only = [format else return]

  positions = List.filled_by(line.size + 1, at => Size(at))
  expect any_fits(only, line) == plainly_fits(pieces, line)
  expect starts(only, line) == positions.filter(at => plainly_fits(pieces, line[at..]))
  expect shortest_head(only, line) == positions.find_where(at => plainly_fits(pieces, line[..at]))
}

test "a line that comes in two parts fits as it would whole" (
  pieces: Pieces,
  head: Letters,
  tail: Letters,
) {
  only = [parse(pieces.map(piece => piece.source()).join("")) else return]
  (first, second) = (text_of(head), text_of(tail))
  last_start = Size(Sim.below(first.size + 1))
  first_end = Size(Sim.below(first.size + 1))
  var fits = false
  for start in 0..=last_start {
    for end in max(start, first_end)..=first.size {
      if plainly_fits(pieces, first[start..end] + second) { fits = true }
    }
  }

  expect any_fits(rests_after(only, first, last_start, first_end), second) == fits
}
