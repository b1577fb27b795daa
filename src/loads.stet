// The rules for what a van may carry, and for what its load leaves on record. These only decide,
// and src/pieces/shipping.stet acts on their answers.
import error
import json { Json }
import sql { Row }
import time { Date }
import ./access { Registry }
import ./sets { ItemTally, Tally }

// Some pieces of one item.
pub data Parcel is Json, Row { item_id: Int, quantity: Int }

// Whether sending that many more leaves the couple with whole sets, or a short one that they agreed
// to.
spec fn is_welcome(item: ItemTally, quantity: Int) -> Bool {
  part = (item.tally.delivered + quantity) % item.tally.set_size
  part == 0 or (item.consent is some(fewest) and part >= fewest)
}

// Returns all that's ready to ship on that day, in the order of `items`.
pub fn pack(items: [ItemTally], registry: Registry, day: Date) -> List<Parcel> {
  // Part of a set is only packed with consent, or from the registry's deadline.
  claim every parcel in result {
    any item in items {
      item.id == parcel.item_id
        and 1 <= parcel.quantity <= item.tally.held
        and (day >= registry.deadline_on or is_welcome(item, parcel.quantity))
    }
  }

  // No item is packed twice.
  claim every id: Int {
    result.count(parcel => parcel.item_id == id) <= items.count(item => item.id == id)
  }

  // Nothing that may ship is left behind.
  claim every item in items {
    every quantity in 1..=item.tally.held {
      if day >= registry.deadline_on or is_welcome(item, quantity) {
        any parcel in result { parcel.item_id == item.id and parcel.quantity >= quantity }
      }
    }
  }

  is_due = registry.is_due_on(day)
  items
    .map(item => Parcel {
      item_id: item.id,
      quantity: sets.ready(item.tally, item.consent, is_due),
    })
    .filter(parcel => parcel.quantity > 0)
}

pub type Allowance = consent | deadline

// An incomplete set that a delivery left at home. `at_least` is from the consent that allowed it.
pub data ShortSet is Json {
  item_id: Int,
  set_size: Int,
  pieces: Int,
  allowed_by: Allowance,
  at_least: Int?,
}

// Returns the incomplete set that the couple will have, if that many of this item ship. One that
// their consent doesn't cover can only be allowed by the deadline.
fn short_set(item: ItemTally, quantity: Int) -> ShortSet? {
  // There's one just when what's packed leaves part of a set, and it says how large that is.
  claim (result is not none) == ((item.tally.delivered + quantity) % item.tally.set_size != 0)
  claim if result is some(set) {
    (set.item_id, set.set_size) == (item.id, item.tally.set_size)
      and set.pieces == (item.tally.delivered + quantity) % item.tally.set_size
      and (set.allowed_by == :consent) == is_welcome(item, quantity)
  }

  // A couple are never told of consent that they didn't give.
  claim if result is some(set) {
    match set.allowed_by {
      :consent => item.consent is some(fewest)
        and set.at_least is some(shown)
        and shown == fewest
        and fewest <= set.pieces
      :deadline => set.at_least is none
    }
  }

  (set_size, pieces) =
    (item.tally.set_size, (item.tally.delivered + quantity) % item.tally.set_size)
  if pieces == 0 { return none }
  if item.consent is some(fewest) and pieces >= fewest {
    return ShortSet { item_id: item.id, set_size, pieces, allowed_by: :consent, at_least: fewest }
  }

  ShortSet { item_id: item.id, set_size, pieces, allowed_by: :deadline, at_least: none }
}

// What staff say is on a van. With `late`, it went on an earlier day.
pub data Van is Json { contents: List<Parcel>, partial: Bool = false, late: Bool = false }

// Whether it may have just some of what's ready. More may be ready by now than when a late one
// went.
pub fn Van.is_part(self) -> Bool { @partial or @late }

// Whether the list has some of at least one item, and has no item twice.
pub spec fn is_listing(contents: [Parcel]) -> Bool {
  contents.size > 0
    and (every parcel in contents { parcel.quantity >= 1 })
    and every i in 0..contents.size {
      every j in 0..i { contents[i].item_id != contents[j].item_id }
    }
}

pub fn check_listing(contents: [Parcel]) {
  claim succeeds == is_listing(contents)

  if contents.is_empty() { fail error.bad_request("contents must list an item") }
  if Set.of(contents.map(parcel => parcel.item_id)).size != contents.size {
    fail error.bad_request("an item is listed twice")
  }

  if contents.any(parcel => parcel.quantity < 1) {
    fail error.bad_request("a quantity must be at least 1")
  }
}

// Whether the parcel's pieces are this item's and held, and the couple may be sent that many.
spec fn may_take(item: ItemTally, parcel: Parcel, registry: Registry, day: Date) -> Bool {
  item.id == parcel.item_id
    and 1 <= parcel.quantity <= item.tally.held
    and (day >= registry.deadline_on or is_welcome(item, parcel.quantity))
}

spec fn has_distinct_ids(items: [ItemTally]) -> Bool {
  every i in 0..items.size {
    every j in 0..i { items[i].id != items[j].id }
  }
}

pub data Shipment { piece_count: Int, short_sets: List<ShortSet> }

// Returns the record of a shipment, or fails if the van's load may not go on that day.
pub fn check_load(items: [ItemTally], van: Van, registry: Registry, day: Date) -> Shipment {
  proved require if van.partial or van.late { is_listing(van.contents) }

  // However full the van is, part of a set only goes with consent, or from the deadline.
  claim if succeeds {
    every parcel in van.contents {
      any item in items { may_take(item, parcel, registry, day) }
    }
  }

  // No other part is refused.
  claim if (van.partial or van.late) and has_distinct_ids(items) {
    succeeds == every parcel in van.contents {
      any item in items { may_take(item, parcel, registry, day) }
    }
  }

  // Without `partial` or `late`, just the packing list can go.
  claim if not van.partial and not van.late and has_distinct_ids(items) {
    ready = pack(items, registry, day)
    succeeds == (ready.size > 0 and van.contents.sorted_by(parcel => parcel.item_id) == ready)
  }

  // An item has a short set on record just when what's packed of it leaves one.
  claim if succeeds and has_distinct_ids(items) {
    every set: ShortSet {
      result.short_sets.has(set) == any item in items {
        any parcel in van.contents {
          parcel.item_id == item.id and short_set(item, parcel.quantity) == set
        }
      }
    }
  }

  // A couple are never told of a deadline that hadn't come.
  claim if succeeds {
    every set in result.short_sets { set.allowed_by == :consent or day >= registry.deadline_on }
  }

  ready = pack(items, registry, day)
  if ready.is_empty() {
    fail error.conflict("no set is ready to ship", code: "nothing_ready")
  }

  is_ready = if van.is_part() {
    van.contents.all(parcel => {
      ready.any(most => most.item_id == parcel.item_id and parcel.quantity <= most.quantity)
    })
  } else {
    van.contents.sorted_by(parcel => parcel.item_id) == ready
  }

  if not is_ready {
    fail error.conflict("that isn't what's ready to ship now", code: "contents_changed")
  }

  prove if has_distinct_ids(items) {
    every one in van.contents {
      every other in van.contents { one.item_id != other.item_id or one == other }
    }
  }

  short_sets = items.filter_map(item => {
    parcel = try van.contents.first_where(parcel => parcel.item_id == item.id)
    short_set(item, parcel.quantity)
  })

  // A full van is no reason to send part of a set (rule 4 in NOTES.md).
  if not registry.is_due_on(day) and short_sets.any(set => set.allowed_by == :deadline) {
    fail error.conflict(
      "that would leave part of a set that the couple haven't agreed to",
      code: "incomplete_set",
    )
  }

  Shipment { piece_count: van.contents.sum(parcel => parcel.quantity), short_sets }
}

// Returns the ids of the items whose consent a shipment ends, so that the couple are asked again
// about the next set.
pub fn consents_used(
  items: [ItemTally],
  contents: [Parcel],
  registry: Registry,
  day: Date,
) -> List<Int> {
  // It ends just when the van takes all of the item that's ready.
  claim if has_distinct_ids(items) and is_listing(contents) {
    every item in items {
      ready = sets.ready(item.tally, item.consent, day >= registry.deadline_on)
      result.has(item.id) == contents.has(Parcel { item_id: item.id, quantity: ready })
    }
  }

  // What was ready and didn't fit on the van is still ready.
  claim if has_distinct_ids(items) and is_listing(contents) {
    every item in items {
      every parcel in contents {
        every left: Tally {
          if may_take(item, parcel, registry, day) and is_left(left, item.tally, parcel.quantity) {
            is_due = day >= registry.deadline_on
            sets.ready(left, if result.has(item.id) { none } else { item.consent }, is_due)
              == sets.ready(item.tally, item.consent, is_due) - parcel.quantity
          }
        }
      }
    }
  }

  ready = pack(items, registry, day)
  contents.filter(parcel => ready.has(parcel)).map(parcel => parcel.item_id)
}

// Whether `left` is what shipping that many makes of `tally`.
spec fn is_left(left: Tally, tally: Tally, quantity: Int) -> Bool {
  left.set_size == tally.set_size
    and left.held == tally.held - quantity
    and left.delivered == tally.delivered + quantity
}
