// A read of fits can be slow, and it holds one of the database's few connections meanwhile. So each
// member's reads take turns, which leaves the other connections for the rest of the class.
import error
import server/slots

// Fails with 429 if the member's earlier reads keep this one waiting for too long.
pub inline fn read<R>(member_id: Str, f: fn() -> R fails error.Error) -> R {
  slots.run_when_free("reads by {member_id}", () => 1, 20s, f)
    else fail error.new(429, "your earlier searches or means are still running", code: "busy")
}
