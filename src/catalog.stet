// Reads what's on file into the forms that the rules work with.
import server/db { Tx }
import ./access
import ./taxonomy { Decision, History }

pub fn decisions(edit tx: Tx) -> List<Decision> {
  tx.all<Decision>("select id, date, kind, from_names, to_names from {access.decisions()}")
}

pub fn history(edit tx: Tx) -> History {
  taxonomy.replay(decisions(edit tx)) catch _ {
    panic("every change to the decisions is replayed before it's committed")
  }
}
