// What a request asks for, in the terms that claims use. The program calls none of these.
part of history

pub spec fn Request.files(self) -> Endorsement? {
  match self {
    :endorse(filed) | :replace(_, filed, _) => filed
    :withdraw(_, _, _) | :accept(_, _, _) => none
  }
}

pub spec fn Request.takes_back(self) -> Text? {
  match self {
    :withdraw(_, endorsement, _) | :replace(endorsement, _, _) => endorsement
    :endorse(_) | :accept(_, _, _) => none
  }
}

pub spec fn Request.is_recorded_as(self, decision: Decision) -> Bool {
  decision.id == @id() and match self {
    :endorse(_) => false
    :withdraw(_, endorsement, note) => decision.action is :withdraws
      and decision.endorsement == endorsement
      and decision.note == note
    :replace(endorsement, _, note) =>
      decision.action is :replaces and decision.endorsement == endorsement and decision.note == note
    :accept(_, endorsement, note) =>
      decision.action is :accepts and decision.endorsement == endorsement and decision.note == note
  }
}
