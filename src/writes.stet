// The changes that this program can ask the server to make. Each is one call.
import json { Json }
import ./choices { FieldChange }
import ./pairs { Pair }
import ./records { Item, ItemKey, Volunteer, VolunteerId }

pub type Write = item(ItemWrite) | volunteer(VolunteerWrite)

// Only an item's `volunteer` and `is_void` are ever written.
pub data ItemWrite { before: Item, after: Item }

pub data VolunteerWrite { before: Volunteer, is_retired: Bool, fields: List<FieldChange> = [] }

// Whether the write starts from one of the two volunteers or their items, exactly as that was read,
// and gives nothing to anyone else.
pub spec fn is_made_from(write: Write, pair: Pair) -> Bool {
  match write {
    :item(change) => pair.items.has(change.before)
      and (change.after.volunteer == pair.survivor.id or change.after.volunteer == pair.spare.id)
    :volunteer(change) => change.before == pair.survivor or change.before == pair.spare
  }
}

// The version of an item or a volunteer that a write was planned for.
pub data Revision { subject: Subject, version: Int }
pub type Subject = item(ItemKey) | volunteer(VolunteerId)

pub Revision is Json

pub fn Write.revision(self) -> Revision {
  match self {
    :item(write) => item_revision(write.before)
    :volunteer(write) => volunteer_revision(write.before)
  }
}

// Whether a write that was planned for this revision could still land, as far as the read shows.
pub spec fn is_current(revision: Revision, pair: Pair) -> Bool {
  match revision.subject {
    :item(key) => any item in pair.items { item.key() == key and item.version == revision.version }
    :volunteer(id) => (id == pair.survivor.id and revision.version == pair.survivor.version)
      or (id == pair.spare.id and revision.version == pair.spare.version)
  }
}

pub fn current_revisions(pair: Pair) -> Set<Revision> {
  claim every revision: Revision {
    if is_current(revision, pair) { result.has(revision) }
  }

  var current = Set.of(pair.items.map(item => item_revision(item)))
  current.add(volunteer_revision(pair.survivor))
  current.add(volunteer_revision(pair.spare))
  current
}

fn item_revision(item: Item) -> Revision {
  Revision { subject: :item(item.key()), version: item.version }
}

fn volunteer_revision(volunteer: Volunteer) -> Revision {
  Revision { subject: :volunteer(volunteer.id), version: volunteer.version }
}
