// Puts records into words.
import time
import ./choices { FieldChange }
import ./records { Item, Signup, Volunteer }
import ./writes { Revision, Write }

pub fn volunteer(person: Volunteer) -> Text { "{person.id} ({person.name else "no name"})" }

pub fn value(text: Text?) -> Text {
  if text is some(set) { "\"{set}\"" } else { "nothing" }
}

pub fn field_change(change: FieldChange) -> Text {
  "{change.field.label}: change {value(change.before)} to {value(change.after)}"
}

pub fn moment(at: Moment) -> Text {
  clock = time.time_of_day(at)
  "{time.date(at)} {clock.hour.zero_pad(2)}:{clock.minute.zero_pad(2)} UTC"
}

pub fn booking(signup: Signup) -> Text { "{signup.place} on {moment(signup.start)}" }

pub fn item(shown: Item) -> Text {
  details = match shown.content {
    :signup(signup) => booking(signup) + if signup.attended { ", attended" } else { "" }
    :hours(hours) => "{hours.minutes.with_noun("minute", "minutes")} on {hours.date}"
    :certificate(certificate) => certificate.course
  }

  "{shown.kind().noun} {shown.id} ({details}{if shown.is_void { ", void" } else { "" }})"
}

pub fn subject(write: Write) -> Text {
  match write {
    :item(change) => item(change.before)
    :volunteer(change) => "volunteer {volunteer(change.before)}"
  }
}

pub fn revision(shown: Revision) -> Text {
  match shown.subject {
    :item(key) => "{key.kind.noun} {key.id}"
    :volunteer(id) => "volunteer {id}"
  }
}
