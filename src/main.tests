import server/scenarios { checkpoint, kill, run_command, start }
import ./helpers { with_server, with_token }

with scenarios
with Keys, keys.KeyChecks = helpers.test_keys()

test "the service starts only with a MANAGER_TOKEN of at least 16 bytes" {
  too_short: Str? = each(none, "fifteen-bytes-x")
  with_server(() => {
    kill()
    _ = Keys.known.swap_remove("MANAGER_TOKEN")
    if too_short is some(token) { Keys.put("MANAGER_TOKEN", token.bytes) }
    refused = run_command("")
    expect refused.exit_code == 2 and refused.stderr.contains("MANAGER_TOKEN")
    expect not refused.stdout.contains("ready")

    since = checkpoint()
    Keys.put("MANAGER_TOKEN", "sixteen-bytes-xx".bytes)
    start([])
    expect with_token("manager", "sixteen-bytes-xx").get("/sign-ups").status() == 200
    expect since.output().contains("ready")
  })
}
