import server/scenarios { anonymous, kill, start }
import ./scenes { operator, sponsor, with_server }

with scenarios

test "only the operator issues a sponsor's key" {
  with_server(() => {
    expect anonymous().post("/sponsors/acme/key", "").status() == 401
    expect sponsor("acme").post("/sponsors/bolt/key", "").status() == 403
    expect sponsor("operator").post("/sponsors/bolt/key", "").status() == 403
    expect operator().post("/sponsors/a:b/key", "").status() == 404
  })
}

test "a new key ends the old one, and outlasts a crash" {
  with_server(() => {
    (first, second) = (sponsor("acme"), sponsor("acme"))
    kill()
    start([])
    expect first.post("/sponsors/acme/key", "").status() == 401
    expect second.post("/sponsors/acme/key", "").status() == 403
  })
}
