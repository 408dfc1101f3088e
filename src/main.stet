// A service that rules on the origin of assembled products.
//
// agreements.stet, tariffs.stet, declarations.stet and rulings.stet have the routes, state.stet has
// the data, and access.stet says who may do what. A parts list is checked by vetting.stet, and then
// goes to deciding.stet. There sourcing.stet finds its parts' declarations in register.stet,
// origin.stet judges it, explain.stet says why, and duty.stet prices it. archive.stet saves the
// ruling, and ruling_json.stet sends it.
//
// What must never happen, and what stops it. `State.rules` is proved of every route.
//
// Origin and duty
// - A part counts as local without a current declaration, repacking changes an origin, or a share
//   is rounded up to its threshold. `origin.judge` is proved to agree with law.stet.
// - A rule governs though a longer one matches. `codes.longest_match` has claims against that.
// - A tolerance of 0 forgives a part, or a higher one costs a product its origin or raises its
//   duty. fair_tolerance.stet and ruling_law.stet have proofs against that.
// - A lower duty is quoted that wasn't earned, or an amount is wrong. `duty.verdict` is proved to
//   agree with duty_law.stet, and `deciding.decide` with ruling_law.stet.
// - A part is blamed that isn't in the way, or for the wrong reason. explain.stet is proved to
//   agree with explain_law.stet, and fair_blame.stet proves that law fair.
//
// What's accepted
// - Repacking passes as the assembly of one part, an assembly with no work earns origin, a short
//   code escapes a longer rule or rate, or a declaration from nobody counts. vetting.stet refuses
//   such a list, and `State.rules` holds new rulings to list_law.stet.
// - Something new has UK as a country, and so doesn't match GB, or a name is registered with an
//   invisible end. `State.rules` forbids both.
//
// The register
// - A part uses the wrong registered declaration, or isn't judged as if it were typed.
//   sourcing.stet is proved to agree with register_law.stet, and law.stet has a proof of the rest.
// - A new ruling uses a withdrawn declaration, a part has two origins on one day, a declaration is
//   registered twice over, or a declaration or a withdrawal is changed. `State.rules` forbids each.
// - A declaration's list of rulings is wrong. The list is an index on each ruling's evidence, which
//   is proved to agree with evidence_law.stet. Only tests check the index.
//
// Rulings and retries
// - A ruling is changed or removed. `State.rules` forbids that.
// - A new ruling isn't the one that was decided, or is sent with another id than it was saved
//   under. `rulings.submit` has claims against that.
// - A retry makes a second ruling or declaration, or doesn't get the first. retries.stet saves its
//   id with the key, and reads it back by that. Only tests check this. The library refuses the
//   retry of a specialist who has become a clerk.
//
// Roles
// - A clerk's token gets a specialist's rights. `access.sign_in` has a claim against that.
// - A clerk changes an agreement, a rule or a rate, withdraws a declaration, or brings back a
//   withdrawn one. `State.rules` forbids each.

import cores
import settings
import system
import server/config
import server/http
import server/saved_state
import server/saved_state_disk
import ./access
import ./agreements
import ./declarations
import ./rulings
import ./state { database }
import ./tariffs

fn add_routes(edit router: http.Router<Text>) {
  agreements.add_routes(edit router)
  tariffs.add_routes(edit router)
  declarations.add_routes(edit router)
  rulings.add_routes(edit router)
  router.health("/healthz", () => true)
}

fn main() {
  system.private_file_modes()  // so that this machine's other users can't read what it saves
  host = settings.host("HOST") else "127.0.0.1"
  port = settings.port("PORT") else 8080
  tokens = access.tokens_from_env()
  http_config = http.Config {
    max_body: 65_536,
    staff_role: access.specialist_role,
    logged_params: ["id", "country", "code"],
  }

  // Check the settings first, since opening the data may upgrade it, and that can't be undone.
  http_config.validate(host)
  with saved_state.Store = saved_state_disk.open(database) {
    cores.each(config.core_count(port), _ => {
      http.serve(
        host,
        port,
        http_config,
        request => access.sign_in(tokens, request),
        http.coded_errors,
        add_routes,
        store: database.upkeep(),
      )
    })
  }
}
