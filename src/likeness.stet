// Finds the pairs of volunteers whose registrations look like one person's.
import ./fields
import ./records { Field, Volunteer, VolunteerId }

// The points only put the likeliest pairs first. `is_likely` decides which pairs are listed.
pub table Clue          | points: Int | label: Str {
  same_name             | 4           | "same name"
  similar_name          | 2           | "similar name"
  same_given_name       | 0           | "same given name"
  same_email            | 4           | "same email"
  same_phone            | 3           | "same phone"
  same_birth_date       | 3           | "same birth date"
  same_address          | 2           | "same address"
  different_birth_dates | -4          | "different birth dates"
}

pub data Candidate { first: VolunteerId, second: VolunteerId, clues: List<Clue> }

// The fields besides the name that can tie two registrations together.
table Detail | field: Field | clue: Clue {
  email      | :email       | :same_email
  phone      | :phone       | :same_phone
  birth_date | :birth_date  | :same_birth_date
  address    | :address     | :same_address
}

// A registration, normalized once so that it's quick to compare with many others.
type Profile { id: VolunteerId, name: Name, details: List<Text?> }
type Name { words: List<List<Char>>, sorted_words: List<Text> }

fn Profile.new(volunteer: Volunteer) -> Profile {
  details = Detail.all.map(detail => normalized_field(volunteer, detail.field))
  Profile { id: volunteer.id, name: Name(normalized_field(volunteer, :name) else ""), details }
}

fn Profile.get(self, detail: Detail) -> Str? { @details[Int(detail)] }

fn normalized_field(volunteer: Volunteer, field: Field) -> Text? {
  fields.normalized(field, try volunteer.get(field))
}

fn Name.new(text: Str) -> Name {
  words = fields.name_words(text)
  Name { words: words.map(word => word.char_list()), sorted_words: words.sorted() }
}

// Returns the likely duplicates among the volunteers who aren't retired, likeliest first.
pub fn candidates(volunteers: [Volunteer]) -> List<Candidate> {
  profiles = volunteers
    .filter(volunteer => not volunteer.is_retired)
    .sorted_by(volunteer => Int(volunteer.id))
    .map(volunteer => Profile(volunteer))

  // A likely pair always shares a detail, so only those who share one are compared.
  var sharers = Map<(Detail, Text), List<Size>>()
  var found = Map<(Size, Size), Candidate>()
  for at, profile in profiles {
    for detail in Detail.all {
      value = profile.get(detail) else continue
      edit group = sharers.get_or_insert((detail, fields.common_part(detail.field, value)), [])
      for earlier in group {
        if compare(profiles[earlier], profile) is some(candidate) {
          found[(earlier, at)] = candidate
        }
      }

      group.push(at)
    }
  }

  found.values().sorted_by(pair => {
    (-pair.clues.sum(clue => clue.points), Int(pair.first), Int(pair.second))
  })
}

fn compare(first: Profile, second: Profile) -> Candidate? {
  var clues: List<Clue> = [try compare_names(first.name, second.name)]
  for detail in Detail.all {
    if first.get(detail) is some(a) and second.get(detail) is some(b) {
      if fields.is_same(detail.field, a, b) {
        clues.push(detail.clue)
      } else if detail is :birth_date {
        clues.push(:different_birth_dates)
      }
    }
  }

  if is_likely(clues) { Candidate { first: first.id, second: second.id, clues } } else { none }
}

// A household shares its address and phone, and sometimes a name, so those aren't always enough.
fn is_likely(clues: [Clue]) -> Bool {
  shared_details = Detail.all.count(detail => clues.has(detail.clue))
  if clues.has(:different_birth_dates) { return clues.has(:same_name) and clues.has(:same_email) }
  if clues.has(:same_given_name) { return clues.has(:same_birth_date) and shared_details >= 2 }
  shared_details >= 1
}

fn compare_names(first: Name, second: Name) -> Clue? {
  if first.words.is_empty() or second.words.is_empty() { return none }
  if first.sorted_words == second.sorted_words { return :same_name }

  given = first.words[0]
  other_given = second.words[0]
  if is_same_or_typo(try first.words.last(), try second.words.last())
      and is_similar_given_name(given, other_given) {
    return :similar_name
  }

  if is_similar_reversed(first, second) or is_similar_reversed(second, first) {
    return :similar_name
  }

  if given == other_given { :same_given_name } else { none }
}

// Whether the names are similar, supposing that the first begins with its family name.
fn is_similar_reversed(reversed: Name, other: Name) -> Bool {
  [family, given, ..] = reversed.words else return false
  [other_given, .., other_family] = other.words else return false
  is_same_or_typo(family, other_family) and is_similar_given_name(given, other_given)
}

fn is_similar_given_name(a: [Char], b: [Char]) -> Bool {
  is_prefix(a, b) or is_prefix(b, a) or is_same_or_typo(a, b)
}

fn is_prefix(short: [Char], long: [Char]) -> Bool { long.first_items(short.size) == short }

// In a shorter word, one letter more likely makes another name, as with Li and Lu.
const min_letters_for_typo = 4

// A typo is one letter that's wrong, added or left out, or two that are swapped.
fn is_same_or_typo(a: [Char], b: [Char]) -> Bool {
  // Most words are ruled out here, which is quicker, since no typo changes both ends of one.
  if a.first() != b.first() and a.last() != b.last() { return false }

  var same = 0
  while same < a.size and same < b.size and a[same] == b[same] { same += 1 }
  if same == a.size and same == b.size { return true }
  if max(a.size, b.size) < min_letters_for_typo { return false }

  match (a[same..], b[same..]) {
    ([], rest) | (rest, []) => rest.size == 1
    (x, y) => x[1..] == y[1..] or x[1..] == y or x == y[1..] or starts_swapped(x, y)
  }
}

fn starts_swapped(a: [Char], b: [Char]) -> Bool {
  a.size >= 2 and b.size >= 2 and a[0] == b[1] and a[1] == b[0] and a[2..] == b[2..]
}
