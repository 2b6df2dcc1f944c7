// The changes that this program can ask the server to make. Each is one call.
import json { Json }
import ./choices { FieldChange }
import ./pairs { Pair }
import ./records { Item, ItemKey, Volunteer, VolunteerId }

pub type Write = item(ItemWrite) | volunteer(VolunteerWrite)

// Only an item's `volunteer` and `is_void` are ever written.
pub data ItemWrite { before: Item, after: Item }

pub data VolunteerWrite { before: Volunteer, is_retired: Bool, fields: List<FieldChange> = [] }

// Whether the write starts from one of the two volunteers or their items, exactly as that was read,
// and gives nothing to anyone else.
pub spec fn is_made_from(write: Write, pair: Pair) -> Bool {
  match write {
    :item(change) => pair.items.has(change.before)
      and (change.after.volunteer == pair.survivor.id or change.after.volunteer == pair.spare.id)
    :volunteer(change) => change.before == pair.survivor or change.before == pair.spare
  }
}

// The version of an item or a volunteer that a write was planned for.
pub data Revision { subject: Subject, version: Int }
pub type Subject = item(ItemKey) | volunteer(VolunteerId)

pub Revision is Json

pub fn Write.revision(self) -> Revision {
  match self {
    :item(write) => Revision { subject: :item(write.before.key()), version: write.before.version }
    :volunteer(write) => Revision {
      subject: :volunteer(write.before.id),
      version: write.before.version,
    }
  }
}
