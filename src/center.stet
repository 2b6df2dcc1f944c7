// The volunteer center's HTTP API, which API.md describes.
import error
import format
import json { Json, RawJson }
import web
import ./pairs { Pair }
import ./records { Certificate, Content, Hours, Item, Kind, Record, Signup, Volunteer, VolunteerId }
import ./writes { Revision, Subject, Write }

pub type Center { api: web.Client }

pub fn from_env() -> Center {
  api = web.from_env(url: "CENTER_URL", bearer: "CENTER_TOKEN")
  Center { api: web.Client { ..api, retry: web.Retry { keep_last_response: true } } }
}

table collection(kind: Kind) -> Str {
  :signup      => "signups"
  :hours       => "hours"
  :certificate => "certificates"
}

fn list_path(owner: VolunteerId, kind: Kind) -> Url {
  "/volunteers/{Int(owner)}/{collection(kind)}"
}

// Each entry is read by itself, so that an odd one doesn't spoil its page.
data Page is Json { items: List<RawJson>, next: Text? = none }

data ListedItem<T> {
  id: Int,
  version: Int,
  volunteer: VolunteerId,
  void: Bool,
  content: format.Flat<T>,
}

ListedItem<T: Json> is Json

fn Center.all_pages(self, path: Url) -> List<RawJson> {
  // It reads as far as the last page, and drops nothing.
  claim if succeeds {
    any web.Client.get_json<Page>(_, _) returned page { page.next is none }
  }

  claim if succeeds {
    every web.Client.get_json<Page>(_, _) returned page {
      every entry in page.items {
        any kept in result { identical(kept, entry) }
      }
    }
  }

  var page = @api.get_json<Page>(path)
  var entries = List<RawJson>(), cursors = Set<Text>()
  loop {
    Page { items, next } = take page
    entries.append(items)
    cursor = next else return entries
    if cursors.has(cursor) { fail error.other("the server's pages go around in a circle") }
    cursors.add(cursor)
    page = @api.get_json<Page>("{path}?page={cursor}")
  }
}

// A volunteer or an item that breaks API.md. The message says which, so that staff can find it.
pub data OddRecord { message: Text }

data Identified is Json { id: Int }

fn id_of(entry: RawJson) -> Int? { json.try_decode<Identified>(entry.text())?.id }

fn odd_record(name: Str, reason: Str) -> OddRecord {
  OddRecord { message: "{name} can't be read: {reason}" }
}

fn odd_volunteer(id: Int?, reason: Str) -> OddRecord {
  odd_record(if id is some(known) { "volunteer {known}" } else { "a volunteer" }, reason)
}

fn odd_item(owner: VolunteerId, kind: Kind, entry: RawJson, reason: Str) -> OddRecord {
  number = if id_of(entry) is some(id) { " {id}" } else { "" }
  odd_record("volunteer {owner}'s {kind.noun}{number}", reason)
}

pub data Listing { volunteers: List<Volunteer>, odd: List<OddRecord> }

// Returns each volunteer once, even if a change during the listing put them on two pages.
pub fn Center.volunteers(self) -> Listing {
  var readable = Map<VolunteerId, Volunteer>(), odd = Set<OddRecord>()
  var odd_ids = Set<Int?>()
  for entry in @all_pages("/volunteers") {
    volunteer = entry.decode<Volunteer>() catch e {
      odd.add(odd_volunteer(id_of(entry), e.public_message()))
      odd_ids.add(id_of(entry))
      continue
    }

    readable[volunteer.id] = volunteer
  }

  readable.retain((id, _) => not odd_ids.has(Int(id)))
  Listing { volunteers: readable.values(), odd: odd.keys() }
}

pub fn Center.signups(self, owner: VolunteerId) -> List<Item> {
  // These are the sign-ups that the server lists for this volunteer, with none left out.
  claim if succeeds {
    last Center.listed_items<Signup>(_, asked, kind) returned listed
      and asked == owner
      and kind is :signup
      and (every entry in listed { result.any(item => item.id == entry.id) })
      and every item in result {
        any entry in listed {
          item == Item {
            id: entry.id,
            version: entry.version,
            volunteer: owner,
            is_void: entry.void,
            content: :signup(entry.content.value),
          } and entry.volunteer == owner
        }
      }
  }

  @items<Signup>(owner, :signup, signup => :signup(signup))
}

pub fn Center.hours_and_certificates(self, owner: VolunteerId) -> List<Item> {
  @items<Hours>(owner, :hours, hours => :hours(hours))
    + @items<Certificate>(owner, :certificate, certificate => :certificate(certificate))
}

pub fn Center.volunteer(self, id: VolunteerId) -> Volunteer {
  entry = @api.get_json<RawJson>(
    "/volunteers/{Int(id)}"
  ) catch error.Error { cause: :missing, .. } {
    fail error.other("the server has no volunteer {id}")
  }

  volunteer = entry.decode<Volunteer>() catch e { fail odd_volunteer(Int(id), e.public_message()) }
  if volunteer.id != id {
    fail error.other("the server sent someone else for volunteer {id}")
  }

  volunteer
}

data Standing is Json { id: VolunteerId, retired: Bool }

// A spare is retired unless the server no longer has it, or plainly says that it's back. The rest
// of its record may be odd.
pub fn Center.is_still_retired(self, id: VolunteerId) -> Bool {
  entry = @api.get_json<RawJson>(
    "/volunteers/{Int(id)}"
  ) catch error.Error { cause: :missing, .. } {
    return false
  }

  json.try_decode<Standing>(entry.text()) != Standing { id, retired: false }
}

pub fn Center.record(self, id: VolunteerId) -> Record {
  claim if succeeds {
    result.volunteer.id == id and records.has_only_its_own(result)
  }

  Record { volunteer: @volunteer(id), items: @signups(id) + @hours_and_certificates(id) }
}

// The spare is read first, so that an item that's moving to the survivor can't be missed.
pub fn Center.pair(self, survivor: VolunteerId, spare: VolunteerId) -> Pair {
  claim if succeeds { result.survivor.id == survivor and result.spare.id == spare }

  spare_record = @record(spare)
  Pair(@record(survivor), spare_record)
}

fn Center.items<T: Json + Owned>(
  self,
  owner: VolunteerId,
  kind: Kind,
  as_content: fn(T) -> Content,
) -> List<Item> {
  items = @listed_items<T>(owner, kind).map(entry => Item {
    id: entry.id,
    version: entry.version,
    volunteer: owner,
    is_void: entry.void,
    content: as_content(entry.content.value),
  })

  Map.of(items, item => (item.id, item)).values()
}

fn Center.listed_items<T: Json + Owned>(
  self,
  owner: VolunteerId,
  kind: Kind,
) -> List<ListedItem<T>> {
  // An odd entry is never just skipped.
  claim if succeeds {
    last Center.all_pages(_, path) returned entries
      and path == list_path(owner, kind)
      and result.size == entries.size
      and every at, item in result {
        item.volunteer == owner and identical(item, json.decode<ListedItem<T>>(entries[at].text()))
      }
  }

  @all_pages(list_path(owner, kind)).map(entry => {
    item = json.decode<ListedItem<T>>(entry.text()) catch e {
      fail odd_item(owner, kind, entry, e.public_message())
    }

    if item.volunteer != owner {
      fail odd_item(
        owner,
        kind,
        entry,
        "the server listed it for them, but its volunteer is {item.volunteer}",
      )
    }

    item
  })
}

// A write is out of date if what it's for has changed or gone since it was read. That can be the
// write's own doing, if a reply was lost and it was sent again.
pub type Outcome = done | out_of_date | rejected(u16)

pub fn Center.apply(self, write: Write) -> Outcome {
  // The call is for the item or the volunteer that the write was made from, at that version.
  claim before Center.patch(_, revision, body) {
    body == patch_body(write) and match (write, revision.subject) {
      (:item(change), :item(key)) =>
        key == change.before.key() and revision.version == change.before.version
      (:volunteer(change), :volunteer(id)) =>
        id == change.before.id and revision.version == change.before.version
      else => false
    }
  }

  @patch(write.revision(), patch_body(write))
}

// Raises the version if it's still this one, so that no write that was planned for it can land.
pub fn Center.outdate(self, revision: Revision) -> Outcome {
  claim before Center.patch(_, sent, body) { sent == revision and body == `{}` }

  @patch(revision, `{}`)
}

fn patch_body(write: Write) -> Text {
  match write {
    :item(change) => json.object()
      .put("volunteer", change.after.volunteer)
      .put("void", change.after.is_void)
      .finish()
    :volunteer(change) => {
      var body = json.object().put("retired", change.is_retired)
      for field in change.fields { body = body.put(field.field.name, field.after) }
      body.finish()
    }
  }
}

fn path_of(subject: Subject) -> Url {
  match subject {
    :item(key) => "/{collection(key.kind)}/{key.id}"
    :volunteer(id) => "/volunteers/{Int(id)}"
  }
}

// The version makes the call safe to repeat, since at most one copy of it can take effect.
fn Center.patch(self, revision: Revision, body: Str) -> Outcome {
  claim before web.Client.send(_, path, call) {
    path == path_of(revision.subject) and call.headers == [("if-match", "\"{revision.version}\"")]
  }

  // A refusal is final, since no other copy of the call can be on its way.
  claim if succeeds and result is :rejected(_) {
    last web.Client.send returned :response(response) and not response.maybe_duplicate
  }

  call = web.Request {
    method: "PATCH",
    headers: [("if-match", "\"{revision.version}\"")],
    body: :json(body),
    effect: :repeatable,
  }

  sent = @api.send(path_of(revision.subject), call)
  :response(response) =
    sent else fail error.other("the server didn't confirm a change: {sent.describe()}")
  match response.status {
    200..=299 => :done
    404 | 412 => :out_of_date
    409 | 422 if response.maybe_duplicate =>
      fail error.other("the server refused a change, but an earlier try of it may still arrive")
    409 | 422 => :rejected(response.status)
    else => fail error.other("the server answered a change with status {response.status}")
  }
}
