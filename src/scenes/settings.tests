// The settings that keep the server from starting.
import keys { FakeKeys, KeyChecks }
import server/scenarios { run_command }
import /src/main
import ./mill { fake_keys }

with scenarios
with Keys, KeyChecks = fake_keys()

fn expect_no_start(variables: Str, naming: Str) {
  scenarios.run(main.main, autostart: false, () => {
    ended = run_command(variables)
    expect ended.exit_code == 2 and ended.stderr.contains(naming)
  })
}

test "the server doesn't start without an admin's token"
    with Keys, KeyChecks = FakeKeys.with_keys([]) {
  expect_no_start("", naming: "ADMIN_TOKEN")
}

test "nor with a token of under 16 bytes" {
  Keys.put("ADMIN_TOKEN", "a".repeat(15))
  expect_no_start("", naming: "ADMIN_TOKEN")
}

test "nor with an allowance of over 1,000 mm" {
  expect_no_start("CUT_ALLOWANCE_MM=1001", naming: "CUT_ALLOWANCE_MM")
}
