// Staff open a registry for a couple, and set how long the store holds their goods.
import error
import json { Json }
import server/db { Page, Tx }
import server/http { Created }
import server/owned
import server/row
import server/verbs { Verbs }
import ./access { Address, Clerk, Employee, Login, Names, Party, Registry, Role, User }
import ./bookings
import ./calendar { Day }

pub fn add_routes(edit router: http.Router<Login>) {
  router.change("POST /registries", open_registry)
  router.query("GET /registries", list_registries)
  router.query("GET /registries/:registry_id", show_registry)
  router.change("PATCH /registries/:registry_id", change_registry)
}

const usual_holding_days = 90

data NewRegistry is Json {
  couple_id: Int,
  names: Names,
  address: Address,
  wedding_on: Day,
  deadline_on: Day? = none,
}

fn open_registry(staff: Employee, edit tx: Tx, new: NewRegistry) -> Created<Registry> {
  role =
    tx.one<Role>("select role from {access.accounts_for_staff(staff)} where id = {new.couple_id}")
  if role != some(:couple) { fail error.bad_request("couple_id isn't a couple's account") }

  usual = calendar.days_after(new.wedding_on, usual_holding_days)
  deadline_on = new.deadline_on
    else Day.of(usual)
    else fail error.bad_request("the holding deadline is too far ahead")
  if deadline_on <= new.wedding_on or deadline_on <= calendar.today() {
    fail error.bad_request("the holding deadline must be after the wedding, and after today")
  }

  Created(row.required(tx.execute_one<Registry>("""
    insert into {access.registries_for_staff(staff)}
      (couple_id, names, address, wedding_on, deadline_on)
    values ({new.couple_id}, {new.names}, {new.address}, {new.wedding_on}, {deadline_on})
    returning *
    """)))
}

fn list_registries(user: User, edit tx: Tx, paging: owned.Wanted<100>) -> Page<Registry> {
  tx.page<Registry>(access.visible_registries(user), "id", paging.page())
}

fn show_registry(party: Party, edit _tx: Tx) -> Registry { party.registry }

data Details is Json { names: Names, address: Address, wedding_on: Day, deadline_on: Day }

fn change_registry(clerk: Clerk, edit tx: Tx, patch: http.Patch<Details>) -> Registry {
  was = clerk.party.registry
  Details { names, address, wedding_on, deadline_on } = patch.applied_to(Details {
    names: was.names,
    address: was.address,
    wedding_on: was.wedding_on,
    deadline_on: was.deadline_on,
  })

  // An earlier deadline would let staff ship an incomplete set without the couple's consent.
  if deadline_on < was.deadline_on {
    fail error.conflict("the holding deadline can only be put later", code: "deadline_earlier")
  }

  if deadline_on <= wedding_on {
    fail error.bad_request("the holding deadline must be after the wedding")
  }

  registry = Registry { ..was, names, address, wedding_on, deadline_on }
  tx.save(access.registries_for_staff(clerk.staff), was, registry)
  _ = bookings.review_open(edit tx, registry, calendar.today())
  registry
}
