import keys { KeyChecks }
import tasks
import server/scenarios { anonymous, wait }
import ./scene { new_account, staff, with_server }

with scenarios
with Keys, KeyChecks = scene.fake_keys()

test "only staff hand out tokens, and a new token ends the last one" {
  with_server(() => {
    ann = new_account("ann")
    path = "/accounts/{ann.id}/token"
    expect anonymous().post(path, "").status() == 401
    expect ann.client.post(path, "").status() == 403
    expect staff().post(path, "").status() == 201
    expect ann.client.post(path, "").status() == 401
  })
}

test "someone who is dismissed can't get a new token by a request that they'd already begun" {
  with_server(() => {
    sam = new_account("sam", role: "staff")
    path = "/accounts/{sam.id}/token"
    statuses = tasks.map_index(2, i => if i == 0 {
      sam.client.with_slow_body(2s).post(path, "\{      }").status()
    } else {
      wait(500ms)
      staff().post(path, "").status()
    })

    expect statuses == [401, 201]
  })
}
