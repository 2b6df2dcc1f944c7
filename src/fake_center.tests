// A server that behaves as API.md says.
import json
import server/scenarios { FakeResponse, PeerRequest, Peers }
import ./records { Item, Volunteer }

const page_size = 3

pub shared type FakeCenter { pub volunteers: List<Volunteer> = [], pub items: List<Item> = [] }

pub FakeCenter is Peers {
  fn respond(edit self, request: PeerRequest) -> FakeResponse {
    if request.header("authorization") != "Bearer test-token" {
      return FakeResponse { status: 401 }
    }

    match request.route {
      ["GET", "volunteers"] => page(request, @volunteers.map(volunteer => json.encode(volunteer)))
      ["GET", "volunteers", id] => {
        found = @volunteers.first_where(volunteer => "{volunteer.id}" == id)
          else return FakeResponse { status: 404 }
        FakeResponse { body: json.encode(found) }
      }
      ["GET", "volunteers", id, listed] => {
        owned = @items.filter(item => "{item.volunteer}" == id and collection(item) == listed)
        page(request, owned.map(item => item_json(item)))
      }
      else => FakeResponse { status: 404 }
    }
  }
}

pub fn FakeCenter.load(edit self, volunteers: [Volunteer], items: [Item]) {
  @volunteers = copy volunteers
  @items = copy items
}

fn collection(item: Item) -> Str {
  match item.content {
    :signup(_) => "signups"
    :hours(_) => "hours"
    :certificate(_) => "certificates"
  }
}

fn item_json(item: Item) -> Text {
  content = match item.content {
    :signup(signup) => json.encode(signup)
    :hours(hours) => json.encode(hours)
    :certificate(certificate) => json.encode(certificate)
  }

  common = "\"id\":{item.id},\"version\":{item.version},\"volunteer\":{item.volunteer}"
  "\{{common},\"void\":{item.is_void},{content[1..]}"
}

// Each page repeats the last entry of the one before, as a real one may when the list changes.
fn page(request: PeerRequest, entries: [Text]) -> FakeResponse {
  start = (request.query.get("page") else "0").to_int() else return FakeResponse { status: 400 }
  rest = entries[min(start, entries.size)..]
  next: Text? = if rest.size > page_size { "{start + page_size - 1}" } else { none }
  FakeResponse {
    body: json.object().raw_list("items", rest.first_items(page_size)).put("next", next).finish(),
  }
}
