// The service checks its settings before it starts.
import keys { KeyChecks }
import server/scenarios
import ./scene { with_server }

with scenarios
with Keys, KeyChecks = scene.fake_keys()

// Starts another copy, and expects it to stop with an error that names the setting.
fn expect_refused(setting: Str, arguments: Str = "") {
  ended = scenarios.run_command(arguments)
  expect ended.exit_code == 2 and ended.stderr.contains(setting)
}

test "the service won't start with an admin token of under 16 bytes" {
  with_server(() => {
    Keys.put("ADMIN_TOKEN", "x".repeat(15).bytes)
    expect_refused("ADMIN_TOKEN")
  })
}

test "the service won't start in a time zone that doesn't exist" {
  with_server(() => expect_refused("STORE_TIME_ZONE", "STORE_TIME_ZONE=Mars/Olympus"))
}
