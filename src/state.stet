// The stored tables. The parts in state/ have each feature's rows, and the functions that read and
// edit them. rules.stet has the rules that every change has to follow.
part state/hours, state/sources, state/weeks, state/audits, state/amendments, state/moves, rules

import json { Json }
import time { Date }
import server/saved_state { Tx }
import server/store
import ./audit { Audit, Reading }
import ./backlog { Backlog }
import ./estimate
import ./fish { Part, Value }
import ./hour { Amended, Hour }
import ./neighbor { Neighbor }
import ./priority { Candidate }
import ./season { HourIndex, Name, Season, Week, week_of }
import ./sheet { recorded, recorded_totals, Sheet }
import ./source { Source }
import ./total { Total }

// A reviewer is the spec's second reader.
pub type Role = counter | reviewer | biologist | manager
pub Role is Json

// Someone who has left the team has no role.
pub data Person { name: Text, role: Role? }

pub type Reason = Text
  where not it.is_blank() and it.size <= 2_000, "must say why, in up to 2,000 bytes"

// Who did something, and when.
pub data Signature is Json { id: Text, name: Text, at: Moment }

pub type State {
  pub people: store.Table<Text, Person> = store.Table(),  // by account id
  pub seasons: store.Table<Name, Season> = store.Table(),
  pub moves: store.Table<(Name, Int), Move> = store.Table(),  // numbered from 0 in each season

  // Only `record` edits these two. An hour's entries are numbered from 0.
  pub readonly hours: store.Table<(Name, HourIndex), Hour> = store.Table(),
  pub readonly history: store.Table<(Name, HourIndex, Int), Entry> = store.Table(),

  pub certificates: store.Table<(Name, Week), Certificate> = store.Table(),
  pub amendments: store.Table<(Name, Text), Amendment> = store.Table(),  // by season and id

  // These are apart from `hours` and `history`, which the figures and revisions are made from.
  pub readonly audits: store.Table<(Name, HourIndex), Audit> = store.Table(),
  pub readonly audit_history: store.Table<(Name, HourIndex, Int), AuditEntry> = store.Table(),
}

pub State is store.Tables

pub const database = saved_state.Database<State>.new()

pub fn State.role_of(self, id: Str) -> Role? { (try @people.get(id)).role }

pub fn State.signature(self, tx: Tx) -> Signature {
  person = @people.get(tx.user_id) else panic("only someone on the team is permitted to sign")
  Signature { id: tx.user_id, name: person.name, at: tx.now }
}
