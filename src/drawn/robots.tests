// Robots that are refused, among drawn crowds.
import server/scenarios
import ../crowds { Crowd, Errands, Spot }
import ../main { run, with_tool }
import ../samples { log_of, robot }

type Second = Int where 0 <= it < 86400
data Refusal { spot: Spot, second: Second, is_head: Bool, asks_for_sign_in: Bool }

test "refusing robots changes nothing in the report or the CSV" (
  errands: Errands,
  refusals: List<Refusal>,
) with scenarios {
  log = Crowd(errands).log
  rows = refusals.map(refusal => {
    method = if refusal.is_head { "HEAD" } else { "GET" }
    status = if refusal.asks_for_sign_in { 401 } else { 403 }
    "{refusal.second} {method} {refusal.spot.address} {status} /"
  })

  blocked = log_of(rows.join(";"), "v0", robot)
  with_tool(() => {
    expect run(blocked + log) == run(log)
    expect run(log + blocked, "--csv") == run(log, "--csv")
  })
}
