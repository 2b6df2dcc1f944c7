// The volunteer center's HTTP API, which API.md describes.
import error
import format
import json { Json }
import web
import ./pairs { Pair }
import ./records { Certificate, Content, Hours, Item, Kind, Record, Signup, Volunteer, VolunteerId }
import ./writes { Revision, Subject, Write }

pub type Center { api: web.Client }

pub fn from_env() -> Center {
  api = web.from_env(url: "CENTER_URL", bearer: "CENTER_TOKEN")
  Center { api: web.Client { ..api, retry: web.Retry { keep_last_response: true } } }
}

table collection(kind: Kind) -> Str {
  :signup      => "signups"
  :hours       => "hours"
  :certificate => "certificates"
}

fn list_path(owner: VolunteerId, kind: Kind) -> Url {
  "/volunteers/{Int(owner)}/{collection(kind)}"
}

data Page<T> { items: List<T>, next: Text? = none }
Page<T: Json> is Json

data ListedItem<T> {
  id: Int,
  version: Int,
  volunteer: VolunteerId,
  void: Bool,
  content: format.Flat<T>,
}

ListedItem<T: Json> is Json

fn Center.all_pages<T: Json + Owned>(self, path: Url) -> List<T> {
  // It reads as far as the last page, and drops nothing.
  claim if succeeds {
    any web.Client.get_json<Page<T>>(_, _) returned page { page.next is none }
  }

  claim if succeeds {
    every web.Client.get_json<Page<T>>(_, _) returned page {
      every entry in page.items {
        any kept in result { identical(kept, entry) }
      }
    }
  }

  var page = @api.get_json<Page<T>>(path)
  var entries = List<T>(), cursors = Set<Text>()
  loop {
    Page { items, next } = take page
    entries.append(items)
    cursor = next else return entries
    if cursors.has(cursor) { fail error.other("the server's pages go around in a circle") }
    cursors.add(cursor)
    page = @api.get_json<Page<T>>("{path}?page={cursor}")
  }
}

// Returns each volunteer once, even if a change during the listing put them on two pages.
pub fn Center.volunteers(self) -> List<Volunteer> {
  Map.of(@all_pages<Volunteer>("/volunteers"), volunteer => (volunteer.id, volunteer)).values()
}

pub fn Center.signups(self, owner: VolunteerId) -> List<Item> {
  // These are the sign-ups that the server lists for this volunteer, with none left out.
  claim if succeeds {
    last Center.all_pages<ListedItem<Signup>>(_, path) returned listed
      and path == list_path(owner, :signup)
      and (every entry in listed { result.any(item => item.id == entry.id) })
      and every item in result {
        any entry in listed {
          item == Item {
            id: entry.id,
            version: entry.version,
            volunteer: owner,
            is_void: entry.void,
            content: :signup(entry.content.value),
          } and entry.volunteer == owner
        }
      }
  }

  @items<Signup>(owner, :signup, signup => :signup(signup))
}

pub fn Center.record(self, id: VolunteerId) -> Record {
  claim if succeeds {
    result.volunteer.id == id and records.has_only_its_own(result)
  }

  volunteer = @api.get_json<Volunteer>(
    "/volunteers/{Int(id)}"
  ) catch error.Error { cause: :missing, .. } {
    fail error.other("the server has no volunteer {id}")
  }

  if volunteer.id != id {
    fail error.other("the server sent someone else for volunteer {id}")
  }

  items = @signups(id)
    + @items<Hours>(id, :hours, hours => :hours(hours))
    + @items<Certificate>(id, :certificate, certificate => :certificate(certificate))
  Record { volunteer, items }
}

// The spare is read first, so that an item that's moving to the survivor can't be missed.
pub fn Center.pair(self, survivor: VolunteerId, spare: VolunteerId) -> Pair {
  claim if succeeds { result.survivor.id == survivor and result.spare.id == spare }

  spare_record = @record(spare)
  Pair(@record(survivor), spare_record)
}

fn Center.items<T: Json + Owned>(
  self,
  owner: VolunteerId,
  kind: Kind,
  as_content: fn(T) -> Content,
) -> List<Item> {
  listed = @all_pages<ListedItem<T>>(list_path(owner, kind))
  if listed.any(entry => entry.volunteer != owner) {
    fail error.other("the server listed someone else's {collection(kind)} for volunteer {owner}")
  }

  items = listed.map(entry => Item {
    id: entry.id,
    version: entry.version,
    volunteer: owner,
    is_void: entry.void,
    content: as_content(entry.content.value),
  })

  Map.of(items, item => (item.id, item)).values()
}

// A write is out of date if what it's for has changed or gone since it was read. That can be the
// write's own doing, if a reply was lost and it was sent again.
pub type Outcome = done | out_of_date | rejected(u16)

pub fn Center.apply(self, write: Write) -> Outcome {
  // The call is for the item or the volunteer that the write was made from, at that version.
  claim before Center.patch(_, revision, body) {
    body == patch_body(write) and match (write, revision.subject) {
      (:item(change), :item(key)) =>
        key == change.before.key() and revision.version == change.before.version
      (:volunteer(change), :volunteer(id)) =>
        id == change.before.id and revision.version == change.before.version
      else => false
    }
  }

  @patch(write.revision(), patch_body(write))
}

// Raises the version if it's still this one, so that no write that was planned for it can land.
pub fn Center.outdate(self, revision: Revision) -> Outcome {
  claim before Center.patch(_, sent, body) { sent == revision and body == `{}` }

  @patch(revision, `{}`)
}

fn patch_body(write: Write) -> Text {
  match write {
    :item(change) => json.object()
      .put("volunteer", change.after.volunteer)
      .put("void", change.after.is_void)
      .finish()
    :volunteer(change) => {
      var body = json.object().put("retired", change.is_retired)
      for field in change.fields { body = body.put(field.field.name, field.after) }
      body.finish()
    }
  }
}

fn path_of(subject: Subject) -> Url {
  match subject {
    :item(key) => "/{collection(key.kind)}/{key.id}"
    :volunteer(id) => "/volunteers/{Int(id)}"
  }
}

// The version makes the call safe to repeat, since at most one copy of it can take effect.
fn Center.patch(self, revision: Revision, body: Str) -> Outcome {
  claim before web.Client.send(_, path, call) {
    path == path_of(revision.subject) and call.headers == [("if-match", "\"{revision.version}\"")]
  }

  // A refusal is final, since no other copy of the call can be on its way.
  claim if succeeds and result is :rejected(_) {
    last web.Client.send returned :response(response) and not response.maybe_duplicate
  }

  call = web.Request {
    method: "PATCH",
    headers: [("if-match", "\"{revision.version}\"")],
    body: :json(body),
    effect: :repeatable,
  }

  sent = @api.send(path_of(revision.subject), call)
  :response(response) =
    sent else fail error.other("the server didn't confirm a change: {sent.describe()}")
  match response.status {
    200..=299 => :done
    404 | 412 => :out_of_date
    409 | 422 if response.maybe_duplicate =>
      fail error.other("the server refused a change, but an earlier try of it may still arrive")
    409 | 422 => :rejected(response.status)
    else => fail error.other("the server answered a change with status {response.status}")
  }
}
