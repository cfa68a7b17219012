// Reads what's on file into the forms that the rules work with.
import server/db { Tx }
import ./access
import ./evidence { Evidence }
import ./taxonomy { Decision, History, Refused, Usage }

pub fn decisions(edit tx: Tx) -> List<Decision> {
  tx.all<Decision>("select id, date, kind, from_names, to_names from {access.decisions()}")
}

pub fn history(edit tx: Tx) -> History {
  recorded = decisions(edit tx)
  taxonomy.replay(recorded) catch Refused(_) {
    panic("every change to the decisions is replayed before it's committed")
  }
}

// `labels` are a specimen's, as they're on file, newest first.
pub fn weigh(history: History, labels: [Usage]) -> Evidence {
  evidence.weigh(history, labels.map(label => {
    history.interpret(label) else panic("no change that leaves a label without a meaning is saved")
  }))
}
