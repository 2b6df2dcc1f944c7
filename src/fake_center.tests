// A server that behaves as API.md says.
import json { Json }
import server/scenarios { FakeResponse, PeerRequest, Peers }
import ./records { Item, ShiftId, Volunteer, VolunteerId }

const page_size = 3

pub shared type FakeCenter {
  pub volunteers: List<Volunteer> = [],
  pub items: List<Item> = [],
  pub patches: Int = 0,
  // Once it has had this many PATCHes, it turns the rest away.
  pub patch_limit: Int? = none,
  // The path of the last PATCH that it turned away.
  pub turned_away: Text? = none,
  pub rival: OtherEdit? = none,
  // The emails that several active volunteers had from the start.
  pub shared_emails: List<Text> = [],
  // If this is set, each change to a volunteer is made a minute later, and sets its `updated`.
  pub present: Moment? = none,
  pub quirks: List<Quirk> = [],
  pub refuses_listings: Bool = false,
  pub allows_double_bookings: Bool = false,
}

// A member of the volunteer or the item at `path` is sent as this JSON, or left out if that's none.
pub data Quirk { path: Text, member: Text, value: Text? }

// A change that someone else makes.
pub type OtherEdit = item(Item) | volunteer(Volunteer)

pub FakeCenter is Peers {
  fn respond(edit self, request: PeerRequest) -> FakeResponse {
    if request.header("authorization") != "Bearer test-token" {
      return FakeResponse { status: 401 }
    }

    match request.route {
      ["GET", "volunteers"] if @refuses_listings => FakeResponse { status: 403 }
      ["GET", "volunteers"] =>
        page(request, @volunteers.map(volunteer => @volunteer_json(volunteer)))
      ["GET", "volunteers", id] => {
        found = @volunteers.first_where(volunteer => "{volunteer.id}" == id)
          else return FakeResponse { status: 404 }
        FakeResponse { body: @volunteer_json(found) }
      }
      ["GET", "volunteers", id, listed] => {
        owned = @items.filter(item => "{item.volunteer}" == id and collection(item) == listed)
        page(request, owned.map(item => @with_quirks(path_of(item), item_json(item))))
      }
      ["PATCH", patched, id] => {
        if @patches == @patch_limit {
          @turned_away = "/{patched}/{id}"
          return FakeResponse { status: 403 }
        }

        @patches += 1
        @let_rival_in(patched, id)
        worked = @worked_shifts()
        status = if patched == "volunteers" {
          @patch_volunteer(id, request)
        } else {
          @patch_item(patched, id, request)
        }

        // Not even for a moment does a worked shift go uncounted.
        expect worked.difference(@worked_shifts()).is_empty()
        FakeResponse { status }
      }
      else => FakeResponse { status: 404 }
    }
  }
}

pub fn FakeCenter.load(edit self, volunteers: [Volunteer], items: [Item]) {
  @volunteers = copy volunteers
  @items = copy items
  emails = volunteers.filter(person => not person.is_retired).filter_map(person => person.email)
  @shared_emails = emails.filter(email => emails.count(other => other == email) > 1)
}

data VolunteerPatch is Json {
  retired: Bool? = none,
  name: Text?? = none,
  email: Text?? = none,
  phone: Text?? = none,
  address: Text?? = none,
  birth_date: Text?? = none,
  emergency_contact: Text?? = none,
}

// Like a strict server, this doesn't let two active volunteers come to share an email.
fn FakeCenter.patch_volunteer(edit self, id: Str, request: PeerRequest) -> Int {
  at = @volunteers.find_where(volunteer => "{volunteer.id}" == id) else return 404
  was = @volunteers[at]
  if request.header("if-match") != "\"{was.version}\"" { return 412 }
  patch = json.decode_strict<VolunteerPatch>(request.body) catch _ { return 400 }
  now = Volunteer {
    ..was,
    is_retired: patch.retired else was.is_retired,
    name: patch.name else was.name,
    email: patch.email else was.email,
    phone: patch.phone else was.phone,
    address: patch.address else was.address,
    birth_date: patch.birth_date else was.birth_date,
    emergency_contact: patch.emergency_contact else was.emergency_contact,
  }

  is_taken = @volunteers.any(
    other => other.id != now.id and not other.is_retired and other.email == now.email
  )
  if is_taken
      and now.email is some(email)
      and not @shared_emails.has(email)
      and not now.is_retired {
    return 409
  }

  @put_volunteer(now)
  200
}

data ItemPatch is Json { volunteer: VolunteerId? = none, void: Bool? = none }

// Like a strict server, this doesn't give anything to a retired volunteer, or book anyone twice.
fn FakeCenter.patch_item(edit self, patched: Str, id: Str, request: PeerRequest) -> Int {
  at = @items.find_where(item => collection(item) == patched and "{item.id}" == id) else return 404
  was = @items[at]
  if request.header("if-match") != "\"{was.version}\"" { return 412 }
  patch = json.decode_strict<ItemPatch>(request.body) catch _ { return 400 }
  now = Item {
    ..was,
    version: was.version + 1,
    volunteer: patch.volunteer else was.volunteer,
    is_void: patch.void else was.is_void,
  }

  is_retired = @volunteers.any(volunteer => volunteer.id == now.volunteer and volunteer.is_retired)
  if is_retired and now.volunteer != was.volunteer { return 409 }
  is_double = @items.any(other => other.id != now.id and is_same_booking(other, now))
  if is_double and not @allows_double_bookings { return 409 }
  @items[at] = now
  200
}

fn is_same_booking(first: Item, second: Item) -> Bool {
  (:signup(a), :signup(b)) = (first.content, second.content) else return false
  a.shift == b.shift
    and first.volunteer == second.volunteer
    and not first.is_void
    and not second.is_void
}

fn FakeCenter.worked_shifts(self) -> Set<(Text, ShiftId?)> {
  Set.of(@items.filter(item => not item.is_void).filter_map(item => match item.content {
    :signup(signup) if signup.attended => ("attended", some(signup.shift))
    :hours(hours) => ("logged", hours.shift)
    else => none
  }))
}

// Adds or replaces an item, as someone else who uses the server would.
pub fn FakeCenter.put_item(edit self, item: Item) {
  at = @items.find_where(had => had.key() == item.key()) else return @items.push(item)
  @items[at] = Item { ..item, version: @items[at].version + 1 }
}

pub fn FakeCenter.put_volunteer(edit self, edited: Volunteer) {
  @present = @present.map(moment => moment + 1m)
  updated = @present else edited.updated
  for edit volunteer in @volunteers {
    if volunteer.id == edited.id {
      volunteer = Volunteer { ..edited, version: volunteer.version + 1, updated }
    }
  }
}

pub fn FakeCenter.cut_off_after(edit self, patches: Int?) {
  @patch_limit = patches.map(more => @patches + more)
}

pub fn FakeCenter.refuse_listings(edit self) { @refuses_listings = true }

pub fn FakeCenter.allow_double_bookings(edit self) { @allows_double_bookings = true }

// Makes the change just as the next PATCH of the same item or volunteer arrives.
pub fn FakeCenter.get_in_first(edit self, change: OtherEdit) { @rival = change }

fn FakeCenter.let_rival_in(edit self, patched: Str, id: Str) {
  match @rival {
    some(:item(item)) if patched == collection(item) and id == "{item.id}" => @put_item(item)
    some(:volunteer(edited)) if patched == "volunteers" and id == "{edited.id}" =>
      @put_volunteer(edited)
    else => return
  }

  @rival = none
}

pub fn FakeCenter.set_phone(edit self, id: Int, phone: Text) {
  @put_volunteer(Volunteer { ..@volunteer(id), phone })
}

pub fn FakeCenter.volunteer(self, id: Int) -> Volunteer {
  @volunteers.first_where(found => found.id == VolunteerId(id)) else panic("the test loaded it")
}

pub fn FakeCenter.set_updated_from(edit self, present: Moment) { @present = present }

// What the server holds, without the versions.
pub data State { volunteers: List<Volunteer>, items: List<Item> }

pub fn FakeCenter.state(self) -> State {
  State {
    volunteers: @volunteers.map(volunteer => Volunteer { ..volunteer, version: 1 }),
    items: @items.map(item => Item { ..item, version: 1 }),
  }
}

fn collection(item: Item) -> Str {
  match item.content {
    :signup(_) => "signups"
    :hours(_) => "hours"
    :certificate(_) => "certificates"
  }
}

pub fn path_of(item: Item) -> Text { "/{collection(item)}/{item.id}" }

pub fn FakeCenter.send_as(edit self, path: Str, member: Str, value: Text?) {
  @quirks.push(Quirk { path, member, value })
}

fn FakeCenter.with_quirks(self, path: Str, entry: Text) -> Text {
  var sent = copy entry
  for quirk in @quirks {
    if quirk.path != path { continue }
    var tree = json.parse(sent).tree() catch _ { panic("the fake wrote it") }
    _ = tree.remove(quirk.member)
    sent = tree.json()
    if quirk.value is some(value) { sent = "\{\"{quirk.member}\":{value},{sent[1..]}" }
  }

  sent
}

fn FakeCenter.volunteer_json(self, volunteer: Volunteer) -> Text {
  @with_quirks("/volunteers/{volunteer.id}", json.encode(volunteer))
}

fn item_json(item: Item) -> Text {
  content = match item.content {
    :signup(signup) => json.encode(signup)
    :hours(hours) => json.encode(hours)
    :certificate(certificate) => json.encode(certificate)
  }

  common = "\"id\":{item.id},\"version\":{item.version},\"volunteer\":{item.volunteer}"
  "\{{common},\"void\":{item.is_void},{content[1..]}"
}

// Each page repeats the last entry of the one before, as a real one may when the list changes.
fn page(request: PeerRequest, entries: [Text]) -> FakeResponse {
  start = (request.query.get("page") else "0").to_int() else return FakeResponse { status: 400 }
  rest = entries[min(start, entries.size)..]
  next: Text? = if rest.size > page_size { "{start + page_size - 1}" } else { none }
  FakeResponse {
    body: json.object().raw_list("items", rest.first_items(page_size)).put("next", next).finish(),
  }
}
