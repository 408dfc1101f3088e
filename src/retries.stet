// Writes that create something, and whose retries get it again whatever its size.
import error
import json { Json }
import server/http { Request, Response, SignedIn }
import server/marks
import server/saved_state { Tx }
import ./state { State, database }

// Runs `create` as one change, with a new id, and returns its reply. A retry under the same
// idempotency key runs `recall` instead, with the id that the first request was given.
pub inline fn create_once(
  request: Request,
  caller: SignedIn<Text>,
  create: pure fn(edit State, edit Tx, Str) -> Response fails error.Error allowing marks.InTx,
  recall: pure fn(State, Str) -> Response fails error.Error allowing marks.Rows,
) -> Response {
  key: Text? = request.header("idempotency-key")
  reply = database.write(request, caller, (state, tx) => {
    id = tx.new_id()
    if key is some(sent) { state.ids_by_key.put((tx.user_id, sent), id) }
    create(edit state, edit tx, id)
  }) catch refusal {
    // The library knows that this is a retry, but the first reply was too large for it to keep.
    if refusal.client_code() != "already_done" { fail refusal }
    return database
      .read(request, state => {
        sent = key else fail refusal
        recall(state, state.ids_by_key.get((caller.id, sent)) else fail refusal)
      })
      .as_repeat()
  }

  if not reply.is_repeat { return reply }
  id = id_in(reply)
  database.read(request, state => recall(state, id)).as_repeat()
}

// A kept reply can't just be sent again, since an older release kept nothing in it but the id.
data Kept is Json { id: Text }

fn id_in(reply: Response) -> Text {
  body = reply.bytes() else panic("a kept reply has no secret")
  json.decode<Kept>(body).id catch _ { panic("a kept reply has an id") }
}
