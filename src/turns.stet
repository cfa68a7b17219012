// Slow reads take turns, so that connections and memory are left for other requests, and slots for
// other accounts.
import error
import server/slots

// How many of each kind one server works on. Specimens don't share the reports' slots, since most
// are quick.
pub table Queue | at_once: Int | per_account: Int | refusal: Literal {
  reports       | 4            | 3                | "too many reports are waiting"
  specimens     | 6            | 4                | "too many specimens are waiting to be shown"
}

const max_wait = 20s

pub inline fn in_turn<R>(queue: Queue, work: fn() -> R fails error.Error) -> R {
  slots.run_when_free(
    queue.name,
    () => queue.at_once,
    max_wait,
    max_per_tenant: queue.per_account,
    work,
  ) else fail error.new(429, "{queue.refusal}", code: "busy")
}
