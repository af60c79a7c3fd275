// A history as it's written in a file, and what it asks of a ledger.
import json { Json }
import time { Date }
import ../decision { Decision }
import ../ledger { Endorsement, Policy }
import ../policy { Change }

part history_terms

pub data History { policy: Policy, requests: List<Request> }

pub type Request =
  | endorse(Endorsement)
  | withdraw(id: Text, endorsement: Text, note: Text)
  | replace(endorsement: Text, replacement: Endorsement, note: Text)
  | accept(id: Text, endorsement: Text, note: Text)

pub fn Request.id(self) -> Text {
  match self {
    :endorse(filed) | :replace(_, filed, _) => filed.id
    :withdraw(id, _, _) | :accept(id, _, _) => id
  }
}

pub data WrittenHistory is Json { policy: Policy, endorsements: List<WrittenRequest> }

// Which of the fields it has says whether it's an endorsement or a decision, and which decision.
pub data WrittenRequest {
  id: Text,
  withdraws: Text? = none,
  replaces: Text? = none,
  accepts: Text? = none,
  note: Text? = none,
  effective: Date? = none,
  changes: List<Change>? = none,
}

WrittenRequest is Json { null_is_none = false }

// A request that has none of the forms.
pub type Malformed =
  | lacks(at: Int, field: Text)
  | incomplete_replacement(id: Text)
  | mixes_forms(id: Text)

Malformed is Shown {
  fn text(self) -> Text {
    match self {
      :lacks(at, field) => "\"endorsements[{at}].{field}\": is needed"
      :incomplete_replacement(id) =>
        "decision {id}: a replacement needs an effective date and changes"
      :mixes_forms(id) =>
        "{id} mixes the forms of an endorsement, a withdrawal, a replacement or an acceptance"
    }
  }
}

pub fn History.of(written: WrittenHistory) -> History fails Malformed {
  var requests = List<Request>()
  for at, request in written.endorsements { requests.push(request.read(at)) }
  History { policy: written.policy, requests }
}

fn WrittenRequest.read(self, at: Int) -> Request fails Malformed {
  note = @note else ""  // The ledger refuses an empty note, and so a missing one.
  is_bare = @effective is none and @changes is none
  match (@withdraws, @replaces, @accepts) {
    (none, none, none) if @note is none => :endorse(@endorsement(at))
    (some(endorsement), none, none) if is_bare => :withdraw(@id, endorsement, note)
    (none, none, some(endorsement)) if is_bare => :accept(@id, endorsement, note)
    (none, some(endorsement), none) => {
      replacement = @endorsement(at) catch _ { fail :incomplete_replacement(@id) }
      :replace(endorsement, replacement, note)
    }
    else => fail :mixes_forms(@id)
  }
}

fn WrittenRequest.endorsement(self, at: Int) -> Endorsement fails Malformed {
  effective = @effective else fail :lacks(at, "effective")
  changes = @changes else fail :lacks(at, "changes")
  Endorsement { id: @id, effective, changes }
}
