// The record of what an underwriter has decided.
import json { Json }
import ./conflicts { Conflict }

pub type Action = withdraws | replaces | accepts

pub data Decision is Json {
  id: Text,
  action: Action,
  endorsement: Text,  // the one decided on
  note: Text,
  conflicts: List<Conflict>,  // those that it had open just before
}
