// Writes that create something, and whose retries get it again whatever its size.
import error
import json { Json }
import sha256
import server/http { Request, Response, SignedIn }
import server/marks
import server/saved_state { Tx }
import ./state { State, database }

// Runs `create` as one change, with a new id, and returns its reply. A retry under the same
// idempotency key runs `recall` instead, with the id that the first request was given.
pub inline fn create_once(
  request: Request,
  caller: SignedIn<Text>,
  create: pure fn(edit State, edit Tx, Str) -> Response fails error.Error allowing marks.InTx,
  recall: pure fn(State, Str) -> Response fails error.Error allowing marks.Rows,
) -> Response {
  key = key_of(request)
  reply = database.write(request, caller, (state, tx) => {
    id = tx.new_id()
    if key is some(sent) { state.ids_by_key.put((tx.user_id, sent), id) }

    // The library can't keep a large reply, so it isn't asked to spend time on any.
    tx.mark_response_secret()
    create(edit state, edit tx, id)
  }) catch refusal {
    // The library knows that this is a retry, and has no reply for it.
    if refusal.client_code() != "already_done" { fail refusal }
    return database
      .read(request, state => {
        sent = key else fail refusal
        recall(state, state.ids_by_key.get((caller.id, sent)) else fail refusal)
      })
      .as_repeat()
  }

  if not reply.is_repeat { return reply }
  id = id_in(reply)
  database.read(request, state => recall(state, id)).as_repeat()
}

// This is a hash, since a header may be longer than a table's key. A header that can't be read is
// left for the write to refuse.
fn key_of(request: Request) -> [u8; 32]? {
  sent = request.header("idempotency-key") catch _ { return none }
  sha256.sha256(try sent)
}

// Only older releases had their replies kept, and some kept nothing in them but the id.
data Kept is Json { id: Text }

fn id_in(reply: Response) -> Text {
  body = reply.bytes() else panic("a kept reply has no secret")
  json.decode<Kept>(body).id catch _ { panic("a kept reply has an id") }
}
