// Tests of the whole server. Each feature's are beside its module.
import keys
import server/scenarios
import ./helpers { log_in, test_keys, with_server }

with scenarios
with Keys, keys.KeyChecks = test_keys()

test "a new portal has no sites" {
  with_server(() => {
    expect log_in("prof").get("/sites").int_at("items.size") == 0
  })
}
