// Staff add accounts and hand out their tokens, and can see who did each.
import error
import json { Json }
import sql { Row }
import server/auth
import server/db { Page, Tx }
import server/http { Created }
import server/owned
import server/row
import server/verbs { Verbs }
import ./access { Employee, Login, Role }

pub fn add_routes(edit router: http.Router<Login>) {
  router.change("POST /accounts", add_account)
  router.query("GET /accounts", list_accounts)

  // A token is never stored, so a retry can't be sent the same one. It gets a new one.
  router.change("POST /accounts/:id/token", replace_token, key: :ignored)
}

type Name = Text where it.char_count() <= 100 and not it.is_blank(), "must have 1 to 100 characters"

data NewAccount is Json { name: Name, role: Role }
data Added is Json, Row { id: Int }

fn add_account(staff: Employee, edit tx: Tx, new: NewAccount) -> Created<Added> {
  Created(row.required(tx.execute_one<Added>("""
    insert into {access.accounts_for_staff(staff)} (name, role, added_by)
    values ({new.name}, {new.role}, {staff.account_id()}) returning *
    """)))
}

// The account's last token stops working. `must_change` fails with 404 if no row matches.
fn replace_token(staff: Employee, edit tx: Tx, id: Int) -> http.Response {
  if id == access.admin_id {
    fail error.conflict("to replace the admin's token, change ADMIN_TOKEN", code: "admin_token")
  }

  token = auth.new_token()
  tx.must_change("""
    update {access.accounts_for_staff(staff)}
    set token_hash = {token.hash}, token_issued_by = {staff.account_id()} where id = {id}
    """)
  http.json_with_token(201, "token", token)
}

// The two account ids are none where there's nobody, or an older build didn't record who it was.
data Account is Json, Row { id: Int, name: Text, role: Role, added_by: Int?, token_issued_by: Int? }

fn list_accounts(staff: Employee, edit tx: Tx, paging: owned.Wanted<100>) -> Page<Account> {
  tx.page<Account>(access.accounts_for_staff(staff), "id", paging.page())
}
