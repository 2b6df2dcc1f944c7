import ./samples { volunteer }

fn name_clue(first: Str, second: Str) -> Clue? {
  clue = compare_names(Name(first), Name(second))
  expect clue == compare_names(Name(second), Name(first))
  clue
}

test name_clue {
  "Zoë O'Brien", "OBRIEN, Zoe"       => :same_name
  "Ann Marie Lee", "Ann Lee"         => :similar_name
  "A. Lee", "Ann Lee"                => :similar_name
  "Chris Park", "Christine Park"     => :similar_name
  "Jon Smith", "John Smtih"          => :similar_name
  "Sara Meyer", "Sarah Meier"        => :similar_name
  "Lee, A.", "Ann Lee"               => :similar_name
  "Smith Jon", "John Smith"          => :similar_name
  "John Smith, Jr.", "J. Smith, Jr." => :similar_name
  "Al Smith, Jr.", "Bo Smith, Jr."   => none
  "Ann Lee", "Ann Okafor"            => :same_given_name
  "Wei Li", "Wei Lu"                 => :same_given_name
  "Ann Clark", "Ann Clarke"          => :similar_name
  "A. Lee", "Ann Okafor"             => none
  "Ann Lee", "Bo Lee"                => none
  "", ""                             => none
}

test "a typo of any kind is overlooked anywhere in a word" {
  word = "abcd"
  at = each(0..4)
  swapped = if at < 3 { "{word[at + 1..at + 2]}{word[at..at + 1]}{word[at + 2..]}" } else { "dx" }
  rest = word[at + 1..]
  typo = each("x{rest}", "{rest}", "x{word[at..]}", swapped)
  expect is_same_or_typo(word.char_list(), "{word[..at]}{typo}".char_list())
}

fn is_listed(first: Volunteer, second: Volunteer) -> Bool {
  not candidates([first, second]).is_empty()
}

fn at_home(id: Int, name: Str, birth_date: Text?) -> Volunteer {
  Volunteer { ..volunteer(id, name), phone: "555-0101", address: "12 Elm St", birth_date }
}

test "a name alone isn't enough, and nor is a detail that's blank on both" {
  expect not is_listed(volunteer(1, "Ann Lee"), volunteer(2, "Ann Lee"))
  expect not is_listed(
    Volunteer { ..volunteer(1, "Ann Lee"), phone: "n/a" },
    Volunteer { ..volunteer(2, "Ann Lee"), phone: "n/a" },
  )
}

fn is_same_phone(first: Str, second: Str) -> Bool {
  is_listed(
    Volunteer { ..volunteer(1, "Ann Lee"), phone: first },
    Volunteer { ..volunteer(2, "Ann Lee"), phone: second },
  )
}

test is_same_phone {
  "+33 6 12 34 56 78", "06 12 34 56 78" => true
  "+47 912 34 567", "912 34 567"        => true
  "(212) 555-0101", "(312) 555-0101"    => false
  "000-000-0000", "000-000-0000"        => false
}

test "a household isn't one person" {
  expect not is_listed(at_home(1, "Ann Lee", none), at_home(2, "Bo Lee", none))
  expect not is_listed(at_home(1, "Ann Lee", "2001-05-05"), at_home(2, "Bo Lee", "2001-05-05"))
  expect not is_listed(at_home(1, "Lee, Ann", "2001-05-05"), at_home(2, "Lee, Bo", "2001-05-05"))
  expect not is_listed(at_home(1, "Bo Lee", "1970-05-05"), at_home(2, "Bo Lee", "2001-05-05"))
}

test "a new family name needs the birth date and one more detail" {
  expect is_listed(at_home(1, "Ann Lee", "2001-05-05"), at_home(2, "Ann Okafor", "2001-05-05"))
  expect not is_listed(at_home(1, "Ann Lee", none), at_home(2, "Ann Okafor", none))
}

test "a mistyped birth date is overlooked if the name and the email are the same" {
  expect is_listed(
    Volunteer { ..at_home(1, "Ann Lee", "2001-05-06"), email: "ann@example.org" },
    Volunteer { ..at_home(2, "Ann Lee", "2001-06-05"), email: "Ann@example.org" },
  )
}

test "a retired record isn't listed" {
  retired = Volunteer { ..at_home(2, "Ann Lee", none), is_retired: true }
  expect not is_listed(at_home(1, "Ann Lee", none), retired)
}

test "each pair is listed once, likeliest first" {
  found = candidates([
    at_home(3, "Ann Lee", none),
    at_home(1, "A Lee", none),
    at_home(2, "Ann Lee", none),
  ])
  expect found.map(pair => (Int(pair.first), Int(pair.second))) == [(2, 3), (1, 2), (1, 3)]
  expect found[0].clues == [:same_name, :same_phone, :same_address]
}

table GivenName | typed: Str {
  ann           | "Ann"
  initial       | "A."
  annie         | "Annie"
  ann_marie     | "Ann Marie"
  bo            | "Bo"
}

table FamilyName | typed: Str {
  clark          | "Clark"
  clarke         | "Clarke"
  clarkson       | "Clarkson"
  okafor         | "Okafor"
}

data FullName { given: GivenName, family: FamilyName }

fn FullName.given_first(self) -> Text { "{@given.typed} {@family.typed}" }
fn FullName.with_comma(self) -> Text { "{@family.typed}, {@given.typed}" }
fn FullName.family_first(self) -> Text { "{@family.typed} {@given.typed}" }

fn clues_between(first: Str, second: Str) -> List<Clue>? {
  candidates([at_home(1, first, "2001-05-05"), at_home(2, second, "2001-05-05")]).first()?.clues
}

test "any two names are judged the same, whichever way round they're written" (
  first: FullName,
  second: FullName,
) {
  clues = clues_between(first.given_first(), second.given_first())
  expect clues_between(first.with_comma(), second.given_first()) == clues
  expect clues_between(first.with_comma(), second.with_comma()) == clues

  // Without a comma, the order only shows if the names are alike.
  if not (clues else []).has(:same_given_name) {
    expect clues_between(first.family_first(), second.given_first()) == clues
  }
}

type CountryCode = Int where 1 <= it <= 999
type NationalNumber = Int where 1_000_000 <= it <= 99_999_999_999

fn spellings(code: Int, number: Int) -> List<Text> {
  ["{number}", "0{number}", "+{code} {number}", "00{code} {number}"]
}

test "any phone number is the same with or without its country code, and unlike the next one" (
  code: CountryCode,
  number: NationalNumber,
) {
  for first in spellings(code, number) {
    expect spellings(code, number).all(second => is_same_phone(first, second))
    expect not spellings(code, number + 1).any(second => is_same_phone(first, second))
  }
}
