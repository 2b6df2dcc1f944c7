// Makes sense of what people typed in the fields of their registration.
import text_search
import time
import unicode
import ./records { Field }

const min_phone_digits = 7

// At most this many digits are compared, since what comes before them is dialed in many ways.
const compared_phone_digits = 10

// Returns the words in lower case and without accents. "O'Brien" is one word.
pub fn words(text: Str) -> List<Text> {
  folded = text_search.fold(text).replace("'", "").replace("’", "")
  unicode
    .split_where(folded, c => c.is_space() or unicode.is_punctuation_or_symbol(c))
    .filter(word => not word.is_empty())
    .map(word => "{word}")
}

// Returns the words of a name, with the given name first if a comma shows that it was typed last.
pub fn name_words(name: Str) -> List<Text> {
  (family, some(rest)) = name.cut(',') else return words(name)
  given = words(rest)
  is_suffix = given.join("") is "jr" | "sr" | "ii" | "iii" | "iv" | "md" | "phd" | "rn" | "esq"
  if is_suffix { words(name) } else { given + words(family) }
}

// Returns a form of the value that's the same however it was typed, or none if the value isn't
// plausible for its field, like "n/a" for a phone number.
pub fn normalized(field: Field, typed: Str) -> Text? {
  text = unicode.trim(typed)
  match field {
    :email => {
      (user, some(host)) = text.cut('@') else return none
      if user.is_empty() or not host.has('.') or text.has(' ') { return none }
      unicode.lower(text)
    }
    :phone => {
      var digits = ""
      for c in text.chars {
        // A zero at the start is only for dialing.
        if c.is_digit() and (c != '0' or not digits.is_empty()) { digits.push_char(c) }
      }

      if digits.size < min_phone_digits { return none }
      "{digits.last_bytes(compared_phone_digits)}"
    }
    :birth_date => "{try time.Date.parse(text)}"
    :name | :address | :emergency_contact => {
      joined = (if field is :name { name_words(text) } else { words(text) }).join(" ")
      if joined is "" | "n a" | "none" | "unknown" { none } else { joined }
    }
  }
}

// Whether two normalized values are the same. A phone number may lack its country or area code.
pub fn is_same(field: Field, a: Str, b: Str) -> Bool {
  if field is :phone { a.ends_with(b) or b.ends_with(a) } else { a == b }
}

// Returns the part of a normalized value that it shares with any that's the same.
pub fn common_part(field: Field, value: Str) -> Str {
  if field is :phone { value.last_bytes(min_phone_digits) } else { value }
}

test normalized {
  :email, " Ann@Example.org " => "ann@example.org"
  :email, "ann@example"       => none
  :email, "@example.org"      => none
  :phone, "+1 (555) 010-2233" => "5550102233"
  :phone, "555"               => none
  :birth_date, "1990-02-28"   => "1990-02-28"
  :birth_date, "1990-02-30"   => none
  :name, "Zoë  O’Brien-Díaz"  => "zoe obrien diaz"
  :name, "de la Cruz, Ana"    => "ana de la cruz"
  :name, "Ann Lee, M.D."      => "ann lee m d"
  :address, "12 Elm St."      => "12 elm st"
  :address, "N/A"             => none
  :address, " "               => none
}
