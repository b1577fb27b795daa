// Staff open a registry for a couple, and set how long the store holds their goods.
import error
import json { Json }
import time
import server/db { Page, Tx }
import server/http { Created }
import server/owned
import server/row
import server/verbs { Verbs }
import ./access { Clerk, Employee, Login, Party, Registry, Role, User }
import ./bookings
import ./calendar { Day }

pub fn add_routes(edit router: http.Router<Login>) {
  router.change("POST /registries", open_registry)
  router.query("GET /registries", list_registries)
  router.query("GET /registries/:registry_id", show_registry)
  router.change("PATCH /registries/:registry_id", change_registry)
}

const usual_holding_days = 90

// A deadline that's brought forward has to be this long after both today and the wedding.
const notice_days = 90

type Names = Text
  where it.char_count() <= 200 and not it.is_blank(), "must have 1 to 200 characters"

type Address = Text
  where it.char_count() <= 500 and not it.is_blank(), "must have 1 to 500 characters"

data NewRegistry is Json {
  couple_id: Int,
  names: Names,
  address: Address,
  wedding_on: Day,
  deadline_on: Day? = none,
}

fn open_registry(staff: Employee, edit tx: Tx, new: NewRegistry) -> Created<Registry> {
  role =
    tx.one<Role>("select role from {access.accounts_for_staff(staff)} where id = {new.couple_id}")
  if role != some(:couple) { fail error.bad_request("couple_id isn't a couple's account") }

  usual = calendar.days_after(new.wedding_on, usual_holding_days)
  deadline_on = new.deadline_on
    else Day.of(usual)
    else fail error.bad_request("the holding deadline is too far ahead")
  if deadline_on <= new.wedding_on or deadline_on <= calendar.today() {
    fail error.bad_request("the holding deadline must be after the wedding, and after today")
  }

  Created(row.required(tx.execute_one<Registry>("""
    insert into {access.registries_for_staff(staff)}
      (couple_id, names, address, wedding_on, deadline_on)
    values ({new.couple_id}, {new.names}, {new.address}, {new.wedding_on}, {deadline_on})
    returning *
    """)))
}

fn list_registries(user: User, edit tx: Tx, paging: owned.Wanted<100>) -> Page<Registry> {
  tx.page<Registry>(access.visible_registries(user), "id", paging.page())
}

fn show_registry(party: Party, edit _tx: Tx) -> Registry { party.registry }

data Changes { names: Names?, address: Address?, wedding_on: Day?, deadline_on: Day? }
Changes is Json { null_is_none = false }

fn change_registry(clerk: Clerk, edit tx: Tx, changes: Changes) -> Registry {
  // A couple's deadline is never brought forward with less than 90 days' notice.
  claim if succeeds and result.deadline_on < clerk.party.registry.deadline_on {
    time.days_between(result.wedding_on, result.deadline_on) >= 90
      and any calendar.today() returned today { time.days_between(today, result.deadline_on) >= 90 }
  }

  (was, today) = (clerk.party.registry, calendar.today())
  (names, address) = (changes.names else was.names, changes.address else was.address)
  wedding_on = changes.wedding_on else was.wedding_on
  deadline_on = changes.deadline_on else was.deadline_on

  // Without notice, staff could ship an incomplete set that the couple had no time to finish.
  is_earlier = deadline_on < was.deadline_on
  notice = min(time.days_between(today, deadline_on), time.days_between(wedding_on, deadline_on))
  if is_earlier and notice < notice_days {
    fail error.conflict(
      "an earlier deadline must be at least 90 days after both today and the wedding",
      code: "deadline_earlier",
    )
  }

  if deadline_on <= wedding_on {
    fail error.bad_request("the holding deadline must be after the wedding")
  }

  // The deadline doesn't follow by itself, since moving it back after a slip takes 90 days' notice.
  if changes.deadline_on is none
      and wedding_on > was.wedding_on
      and time.days_between(wedding_on, deadline_on) < usual_holding_days {
    fail error.conflict(
      "that leaves under 90 days of holding, so give deadline_on too",
      code: "deadline_needed",
    )
  }

  registry = Registry { ..was, names, address, wedding_on, deadline_on }
  tx.save(access.registries_for_staff(clerk.staff), was, registry)
  bookings.follow_deadline(edit tx, registry, is_earlier, today)
  registry
}
