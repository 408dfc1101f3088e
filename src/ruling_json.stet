// How a ruling is sent, whole and in a list.
import format { Flat }
import json { Json }
import time { Date }
import server/http { Response }
import ./duty { Verdict }
import ./evidence { Use }
import ./parts { Item }
import ./ruling { Ruling, Summary }

// A field that's none is left out, and one that's `some(none)` is null.
data SentRuling is Json {
  id: Text,
  summary: Flat<Summary>,
  declarations_used: List<Use>?,
  evidence_until: Date??,
  verdicts: List<Verdict>,
  product: Item,
}

pub fn respond(status: u16, take given: Ruling) -> Response {
  claim before json.encode_deep<SentRuling>(written) {
    written.id == given.id
      and written.summary.value == given.summary
      and written.verdicts == given.verdicts
      and written.product == given.product
      and if given.evidence is some(its) {
        written.declarations_used == its.declarations_used
          and written.evidence_until == some(its.evidence_until)
      } else {
        written.declarations_used is none and written.evidence_until is none
      }
  }

  Ruling { id, summary, verdicts, evidence, product } = take given
  sent = SentRuling {
    id,
    summary: Flat(summary),
    declarations_used: evidence?.declarations_used,
    evidence_until: if evidence is some(found) { some(found.evidence_until) } else { none },
    verdicts,
    product,
  }

  body = json.encode_deep(sent) catch _ { panic("a valid parts list isn't too deep to write") }
  http.json(status, body)
}

pub data ListedRuling { id: Text, summary: Flat<Summary> }
pub ListedRuling is Json
