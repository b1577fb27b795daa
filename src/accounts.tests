import keys { KeyChecks }
import server/scenarios { anonymous }
import ./scene { new_account, is_conflict, staff, with_server }

with scenarios
with Keys, KeyChecks = scene.fake_keys()

test "only staff hand out tokens, and a new token ends the last one" {
  with_server(() => {
    ann = new_account("ann")
    path = "/accounts/{ann.id}/token"
    expect anonymous().post(path, "").status() == 401
    expect ann.client.post(path, "").status() == 403
    expect staff().post(path, "").status() == 201
    expect ann.client.post(path, "").status() == 401
  })
}
