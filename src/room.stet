// How full the holding room is, and whom to ask when it's crowded.
import json { Json }
import time { Date }
import server/db { Tx }
import server/http
import server/row
import server/verbs { Verbs }
import ./access { Employee, Login }

pub fn add_routes(edit router: http.Router<Login>) {
  router.query("GET /room", show_room)
  router.change("PUT /room", set_capacity)
}

// The room is crowded past this, which leaves space for what arrives before a delivery leaves.
const crowded_percent = 80

type Capacity = Int where 1 <= it <= 1_000_000_000_000

// `excess` is how much space has to be freed for the room not to be crowded.
pub data Room is Json { capacity: Int, used: Int, excess: Int }

pub fn measure(edit tx: Tx) -> Room {
  capacity = row.required(tx.one<Capacity>("select capacity from {access.room()}"))
  used = row.required(tx.one<Int>("""
    select coalesce(sum(shelf_space), 0)::int8 from {access.all_pieces()}
      join {access.all_items()} on item.id = item_id
      join {access.products()} on product.id = product_id
    where state = 'held'
    """))
  Room { capacity, used, excess: max(used - capacity * crowded_percent / 100, 0) }
}

fn show_room(_: Employee, edit tx: Tx) -> Room { measure(edit tx) }

data Shelves is Json { capacity: Capacity }

fn set_capacity(staff: Employee, edit tx: Tx, shelves: Shelves) -> Room {
  tx.must_change("update {access.room_for_staff(staff)} set capacity = {shelves.capacity}")
  measure(edit tx)
}

// A delivery that could be proposed, and the shelf space that it would free.
pub data Candidate { registry_id: Int, day: Date, space: Int }

// Returns the largest candidates, and only as many as it takes to free `excess`.
pub fn choose_relief(candidates: [Candidate], excess: Int) -> List<Candidate> {
  claim every chosen in result {
    result.count(each => each == chosen) <= candidates.count(each => each == chosen)
  }

  claim result.sum(each => each.space) >= excess or result.size == candidates.size

  // Nobody is asked once enough has been found.
  claim result.is_empty() or result[..result.size - 1].sum(each => each.space) < excess

  // Nobody is passed over for a couple whose goods take less space.
  claim every other in candidates {
    result.has(other) or every chosen in result { chosen.space >= other.space }
  }

  ranked = candidates.sorted_by(each => (-each.space, each.day.day_number()))
  var chosen = List<Candidate>(), freed = 0
  for at, candidate in ranked {
    invariant chosen == ranked[..at]

    if freed >= excess { break }
    chosen.push(candidate)
    freed += candidate.space
  }

  prove ranked == chosen + ranked[chosen.size..]
  prove every one in chosen {
    chosen.count(each => each == one) <= candidates.count(each => each == one)
  } by {
    count_join(chosen, ranked[chosen.size..], each => each == one)
    permutation_count_of(ranked, candidates, one)
  }

  chosen
}
