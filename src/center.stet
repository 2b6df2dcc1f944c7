// The volunteer center's HTTP API, which API.md describes.
import error
import format
import json { Json }
import web
import ./records { Certificate, Content, Hours, Item, Kind, Record, Signup, Volunteer, VolunteerId }

pub type Center { api: web.Client }

pub fn from_env() -> Center {
  api = web.from_env(url: "CENTER_URL", bearer: "CENTER_TOKEN")
  Center { api: web.Client { ..api, retry: web.Retry {} } }
}

table collection(kind: Kind) -> Str {
  :signup      => "signups"
  :hours       => "hours"
  :certificate => "certificates"
}

data Page<T> { items: List<T>, next: Text? = none }
Page<T: Json> is Json

data ListedItem<T> {
  id: Int,
  version: Int,
  volunteer: VolunteerId,
  void: Bool,
  content: format.Flat<T>,
}

ListedItem<T: Json> is Json

fn Center.all_pages<T: Json + Owned>(self, path: Url) -> List<T> {
  var page = @api.get_json<Page<T>>(path)
  var entries = List<T>(), cursors = Set<Text>()
  loop {
    Page { items, next } = take page
    entries.append(items)
    cursor = next else return entries
    if cursors.has(cursor) { fail error.other("the server's pages go around in a circle") }
    cursors.add(cursor)
    page = @api.get_json<Page<T>>("{path}?page={cursor}")
  }
}

// Returns each volunteer once, even if a change during the listing put them on two pages.
pub fn Center.volunteers(self) -> List<Volunteer> {
  Map.of(@all_pages<Volunteer>("/volunteers"), volunteer => (volunteer.id, volunteer)).values()
}

pub fn Center.signups(self, owner: VolunteerId) -> List<Item> {
  @items<Signup>(owner, :signup, signup => :signup(signup))
}

pub fn Center.record(self, id: VolunteerId) -> Record {
  volunteer = @api.get_json<Volunteer>(
    "/volunteers/{Int(id)}"
  ) catch error.Error { cause: :missing, .. } {
    fail error.other("the server has no volunteer {id}")
  }

  if volunteer.id != id {
    fail error.other("the server sent someone else for volunteer {id}")
  }

  items = @signups(id)
    + @items<Hours>(id, :hours, hours => :hours(hours))
    + @items<Certificate>(id, :certificate, certificate => :certificate(certificate))
  Record { volunteer, items }
}

fn Center.items<T: Json + Owned>(
  self,
  owner: VolunteerId,
  kind: Kind,
  as_content: fn(T) -> Content,
) -> List<Item> {
  listed = @all_pages<ListedItem<T>>("/volunteers/{Int(owner)}/{collection(kind)}")
  if listed.any(entry => entry.volunteer != owner) {
    fail error.other("the server listed someone else's {collection(kind)} for volunteer {owner}")
  }

  items = listed.map(entry => Item {
    id: entry.id,
    version: entry.version,
    volunteer: owner,
    is_void: entry.void,
    content: as_content(entry.content.value),
  })

  Map.of(items, item => (item.id, item)).values()
}
