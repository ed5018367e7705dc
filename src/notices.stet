// Tells farmers which of their own properties need a visit. This is all that they see of a case.
import format
import json { Json }
import server/db { Page, Tx }
import server/http
import server/owned
import server/verbs { Verbs }
import ./access { NoticeRow, User }
import ./places { Kind }
import ./tracing { Urgency }

pub fn add_routes(edit router: http.Router<Text>) { router.query("GET /notices", list_notices) }

// It names no case, and no animal, since a printed tag begins with the code of the property that
// bred it.
data Notice {
  place_id: Int,
  name: Text,
  urgency: Urgency,
  earliest_contact: Moment,
  contact: ShownContact?,
  keeper_id: Int = 0,  // Who keeps this property.
}

// No caller is sent a `keeper_id`, here or in a contact. It's there so that `list_notices` can
// check the very records that it sends, and so that its claims can say whose places they name. A
// skipped field needs a default, but the 0 is never used, since `notice_of` and `contact_of` set
// both.
Notice is Json { skip keeper_id }

// A `tracing.Contact` as it's shown: when and where the property's cattle met the disease.
data ShownContact {
  at: Moment,
  kind: Kind,
  place: Text,
  keeper_id: Int = 0,  // Who keeps the place where they met it.
}

ShownContact is Json { skip keeper_id }

// What a farmer is told in place of the name of someone else's property.
const unnamed: Str = "another property"

// Both come from one snapshot, or a trace that was saved in between could vouch for an old page.
data Notices is Json { page: format.Flat<Page<Notice>>, is_current: Bool }

fn list_notices(user: User, edit tx: Tx, paging: owned.Wanted<1000>) -> Notices {
  claim if succeeds {
    every notice in result.page.value.items { access.may_see(user, notice.keeper_id) }
  }

  // Nor does a contact name anyone else's property.
  claim if succeeds {
    every notice in result.page.value.items {
      if notice.contact is some(contact) and contact.kind == :property {
        access.may_see(user, contact.keeper_id) or contact.place == "another property"
      }
    }
  }

  rows = tx.page<NoticeRow>(access.notices(user), "place_id", paging.page())
  items = rows.items.map(notice_of)
  access.check_keepers(user, items.map(notice => notice.keeper_id))
  access.check_keepers(user, items.filter_map(keeper_of_named_property))
  Notices {
    page: format.Flat(Page { items, next: rows.next }),
    is_current: access.are_cases_current(edit tx),
  }
}

fn notice_of(row: NoticeRow) -> Notice {
  Notice {
    place_id: row.place_id,
    name: row.name,
    urgency: row.urgency,
    earliest_contact: row.earliest_contact,
    contact: contact_of(row),
    keeper_id: row.keeper_id,
  }
}

fn contact_of(row: NoticeRow) -> ShownContact? {
  ShownContact {
    at: try row.contact_at,
    kind: try row.contact_kind,
    place: row.contact_name else unnamed,
    keeper_id: try row.contact_keeper_id,
  }
}

fn keeper_of_named_property(notice: Notice) -> Int? {
  contact = try notice.contact
  if contact.kind == :property and contact.place != unnamed { contact.keeper_id } else { none }
}
