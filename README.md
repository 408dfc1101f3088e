# Country of Origin Rulings

This is an HTTP service for a Dubai warehouse that assembles products from imported parts. It says whether a product has earned UAE origin, and so a lower import duty, under each of the warehouse's trade agreements.

Customs specialists enter the agreements, their origin rules and each country's standard rates. Clerks register suppliers' declarations of origin, and submit a product's parts list. They get a *ruling*, which gives the origin, the duty, and the parts that prevent a better rate. NOTES.md has the rules that must always hold, and the details that this page leaves out.

## Getting a first ruling

Build the service and start it:

    stet build
    SPECIALIST_TOKENS=sara:[REDACTED] CLERK_TOKENS=carl:[REDACTED] tmp/main

Each setting is a list of `name:token` pairs, with commas between. Outside this example, use random tokens of your own. The service listens on `HOST` and `PORT` (127.0.0.1:8080), and keeps its data in `DATA` (data/). Give it at least 1 GB of memory, so that it can rule on the largest lists.

In another terminal, act as Sara, the specialist. India charges 20% on fans, but nothing if 40% of the value is local and every foreign part has another heading than the fan.

```sh
sara='Authorization: Bearer [REDACTED]'
curl -H "$sara" -X PUT 127.0.0.1:8080/tariffs/IN/8414 --json '{"rate": 20}'
curl -H "$sara" -X PUT 127.0.0.1:8080/agreements/india \
  --json '{"name": "UAE-India CEPA", "destinations": ["IN"], "cumulates_with": ["IN"]}'
curl -H "$sara" -X PUT 127.0.0.1:8080/agreements/india/rules/84 \
  --json '{"min_local_share": 40, "code_change": "heading", "rate": 0}'
```

Each reply repeats what was stored. Now Carl, a clerk, submits a fan. He types the blades' declaration on the list, and has none for the motor.

```sh
carl='Authorization: Bearer [REDACTED]'
curl -H "$carl" 127.0.0.1:8080/rulings --json '{"destination": "IN", "product":
  {"kind": "assembled", "id": "fan", "code": "841451", "work_cost": 14.99, "parts": [
    {"kind": "bought", "id": "motor", "code": "850110", "cost": 60.01},
    {"kind": "bought", "id": "blades", "code": "841490", "cost": 25, "declaration":
      {"supplier": "Pune Plastics", "origin": "IN", "valid_from": "2026-01-01", "valid_until": "2035-12-31"}}]}}'
```

The fan is 39.99% local, so it pays the standard 20.00. The ruling says that it's 0.01 short, and names the motor. Here and below, a reply is shown without the fields that don't matter.

```json
{"duty": {"rate": 20.00, "amount": 20.00}, "agreement": null, "verdicts": [
  {"agreement": "india", "outcome": "not_originating", "missed_duty": {"rate": 0.00, "amount": 0.00},
   "blockers": [{"id": "fan", "reason": "rule_not_met"},
                {"id": "motor", "reason": "no_declaration", "prevents": ["local_share"]}],
   "assemblies": [{"id": "fan", "local_share": 39.99, "shortfall": 0.01}]}]}
```

The motor's supplier declares that it's made in the UAE, and Carl registers that.

```sh
curl -H "$carl" 127.0.0.1:8080/declarations --json '{"supplier": "Gulf Motors", "origin": "AE",
  "valid_from": "2026-01-01", "valid_until": "2034-12-31", "part_numbers": ["M-1"]}'
```

The reply has the declaration's `id`, which will be different for you.

```json
{"id": "0664783f5c2d41b7a09e3c58d1f62e94", "supplier": "Gulf Motors", "withdrawal": null}
```

He submits the fan again, and gives the motor a `source` by which to find its declaration.

```sh
curl -H "$carl" 127.0.0.1:8080/rulings --json '{"destination": "IN", "product":
  {"kind": "assembled", "id": "fan", "code": "841451", "work_cost": 14.99, "parts": [
    {"kind": "bought", "id": "motor", "code": "850110", "cost": 60.01, "source":
      {"supplier": "Gulf Motors", "part_number": "M-1"}},
    {"kind": "bought", "id": "blades", "code": "841490", "cost": 25, "declaration":
      {"supplier": "Pune Plastics", "origin": "IN", "valid_from": "2026-01-01", "valid_until": "2035-12-31"}}]}}'
```

Now it pays nothing. The ruling cites the declaration, and says when a renewal will be needed.

```json
{"duty": {"rate": 0.00, "amount": 0.00}, "agreement": "india",
 "declarations_used": [{"item": "motor", "declaration": "0664783f5c2d41b7a09e3c58d1f62e94", "origin": "AE"}],
 "evidence_until": "2034-12-31",
 "verdicts": [{"agreement": "india", "outcome": "qualifies", "origin": "AE"}]}
```

## Routes

Anyone with a token may read everything, submit a list and register a declaration. Only specialists may PUT, DELETE or withdraw a declaration.

| Path | Methods | |
|-|-|-|
| `/agreements` | GET | |
| `/agreements/:id` | GET, PUT, DELETE | `destinations` grant its rates. Parts from AE and from `cumulates_with` count as local. |
| `/agreements/:id/rules` | GET | |
| `/agreements/:id/rules/:code` | PUT, DELETE | The `rate` that's earned by a `min_local_share`, a `code_change` (`chapter`, `heading` or `subheading`, which compare 2, 4 or 6 digits), or both. With `"needs": "either"`, one of the two is enough. A `code_change` may have a `tolerance`. |
| `/tariffs/:country` | GET | |
| `/tariffs/:country/:code` | PUT, DELETE | The standard `rate`. The longest matching code governs, as it does for rules. |
| `/rulings` | GET, POST | A `destination` and a `product`, as above. The newest is listed first. |
| `/rulings/:id` | GET | |
| `/declarations` | GET, POST | A `supplier`, an `origin`, `valid_from`, `valid_until` and 1 to 200 different `part_numbers`. The newest is listed first, and `?supplier=` keeps one supplier's. |
| `/declarations/:id` | GET | It also has `entered_by`, `entered_at`, and a `withdrawal` that's null or has `by`, `at` and `reason`. |
| `/declarations/:id/withdrawal` | POST | A `reason` of 1 to 200 bytes. It's final, and a second changes nothing. |
| `/declarations/:id/rulings` | GET | The rulings that used it, listed as `/rulings` lists them. |
| `/healthz` | GET | It needs no token. |

A `:code` is the first 1 to 12 digits of a product code. A country is any two capital letters except UK, since Britain is GB. Rates and shares are percentages, and money is in dirhams, all to two decimal places.

A route that lists things takes a `?limit=` from 1 to 200, which is 50 if it's left out, and returns `items` and `next`. Pass `next` as `?from=` until it's null.

Send an `Idempotency-Key` header to make a retry safe. For a day, a retry of a list or a registration gets 201 and the first answer, whatever its size and however the data has changed. Any other request under that key is refused until the day is up, and then the key can be used afresh. A request that's refused doesn't use up its key.

## Parts lists and rulings

An item's `kind` is `bought`, `assembled` or `repacked`, and the last two have the same fields. A `cost` is for the whole quantity that's used. A `work_cost` is what that step adds: labour, overhead and profit. A repacked item's `parts` are its contents, and its packaging goes in its `work_cost`.

A ruling's `customs_value` is the sum of all those costs. It has the `standard_duty` on that, the lowest `duty` that was earned, and the `agreement` that gives it. A product earns an agreement's rate if it's of UAE origin, the destination is covered, and the rate is lower than the standard one. There's one of these `verdicts` for each agreement:

| Field | |
|-|-|
| `outcome` | `qualifies`, or else the first that applies of `destination_not_covered`, `no_rule`, `no_lower_rate` and `not_originating`. |
| `origin` | The country, or null if none has been shown. |
| `duty` | The rate and the amount under this agreement. |
| `assemblies` | Each assembly's origin, the rule that governed it, its local share, which tests it met, and any total that was `tolerated`. |
| `missed_duty` | If it's `not_originating`, the duty that it could have had. |
| `blockers` | If it's `not_originating`, the items in the way, from the product down. Each says which `assembly` it's in, which tests it `prevents`, and the `reason`: `no_declaration`, `declaration_expired`, `declaration_not_yet_valid`, `declaration_withdrawn`, `declared_elsewhere`, `no_rule` or `rule_not_met`. |

An assembly's `local_share` is rounded down. Its `shortfall` is the least foreign value that would have to become local for it to meet its share. That's at the same total value, so adding that much work may not be enough.

## Tolerances

A rule with a `code_change` may have a `tolerance` from 0 to 100, as in `{"code_change": "heading", "tolerance": 10, "rate": 0}`. It's shown wherever the rule is, and left out if there's none.

An assembly at any level then meets the change of code if its foreign parts that don't make the change add up to no more than that percentage of its price. A foreign subassembly counts whole. **The price is the entry's `value`, which is all the costs in the assembly except repacking.** If repacking counted, as it does in a `customs_value`, a box could earn origin.

If an assembly meets the change of code only thanks to the tolerance, its entry in `assemblies` has that total as `tolerated`, for the certificate. That's so even if it misses its share, or its share alone would do, and no other entry has the field. A tolerated part isn't blamed for `code_change`, but is still foreign for the local share. Over the tolerance, all the parts that don't make the change are blamed.

## The register of declarations

A registered declaration is never edited or deleted, and renewals may overlap. Names are kept as they were sent, and match exactly.

A bought item may have `"source": {"supplier": "Gulf Motors", "part_number": "M-1"}` in place of a `declaration`. It then uses a declaration that's registered for exactly that supplier and number, and is current and not withdrawn. Of several, it uses the one that ends last, and then the first registered. With none it's foreign, and as a blocker it has the first of these reasons that applies:

1. `declaration_withdrawn`: a withdrawn one covers today.
2. `declaration_expired`: one that isn't withdrawn has ended.
3. `declaration_not_yet_valid`: one that isn't withdrawn is yet to begin.
4. `no_declaration`.

**The register doesn't affect a typed `declaration`.** One that's typed on a part still counts after the same declaration is withdrawn from the register, even if the register gives another origin, and its ruling is in no declaration's list.

A ruling has two fields about its declarations, unless it was given before there was a register. Lists of rulings leave them out.

| Field | |
|-|-|
| `declarations_used` | The `item`, the `declaration` and the `origin` for each part that used a registered declaration, whatever the outcome, in the list's order. |
| `evidence_until` | When to chase a renewal. It's the earliest `valid_until` of the declarations that its parts used, typed or registered, that are current and local under the ruling's `agreement`. It's null if there's no such agreement or declaration. |

## Refusals

A refused request stores nothing, and gets the first refusal that applies. The reply has the code as its `error`, a `message`, and usually the `field` at fault, as in `product.parts[1]`. Of several items with the same fault, it names the first, taking an item before its parts.

Before anything below, a stranger gets 401, and a clerk gets 403 on a specialist's route.

A character is *invisible* if Unicode calls it white space, a control character or default ignorable. A name is *blank* if it has nothing else.

### A parts list

| | Answer | When |
|-|-|-|
| 1 | 413 | The request is over 2 MB. |
| 2 | 400 `bad_request` | It can't be read, as when a field is missing, unknown or out of range. That includes an empty name, a source's name that's only white space, and a part with both a `declaration` and a `source`. |
| 3 | 400 `too_many_levels`, `too_many_items` or `repeated_id` | An item is past 20 levels or 1,000 items, or has an earlier item's id. The first such item decides which. But if the list also has a blank source, it gets refusal 6 here instead. |
| 4 | 409 `role_lowered` or `key_reused` | The key is looked up, and a retry gets its first ruling. It's refused if its sender was a specialist and has become a clerk, who then has to find the ruling in the list. Otherwise, it's refused if the key was used for another request. |
| 5 | 400 `bad_request` | The `destination` is UK. |
| 6 | 400 `bad_request` | A source's supplier or part number is blank. |
| 7 | 400 `bad_request` | A typed declaration's supplier is blank. |
| 8 | 400 `bad_request` | A typed declaration's origin is UK. |
| 9 | 400 `only_repacking` | An `assembled` item has exactly one part, and their codes have the same first six digits. Enter it as `repacked`, or add its work to the assembly inside it. |
| 10 | 400 `no_work` | An `assembled` item has a `work_cost` of 0. Enter its work, or move its parts into the assembly above. Repacking may cost nothing. |
| 11 | 422 `code_too_short` | The product's code is too short for the destination's standard rates. Or its code, or any `assembled` item's, is too short for the rules of an agreement that covers the destination. |
| 12 | 422 `no_tariff` | The destination has no standard rate for the product. |

Refusals 5 to 12 come after the key so that a retry still gets its ruling, even if its list would now be refused.

For `only_repacking`, a repacked part counts as its contents, however deep the boxes go. Two or more parts are accepted whatever their codes, since real parts share codes. A code is *too short* if a stored code is longer and begins with it, as 841451 is beside 84145190. The `message` gives one such longer code.

### A registration

| | Answer | When |
|-|-|-|
| 1 | 400 `bad_request` | It can't be read, which includes a name that's only white space. |
| 2 | 409 `role_lowered` or `key_reused` | The key is looked up, as for a list. |
| 3 | 400 `bad_request` | The supplier, or else a part number, is blank, or begins or ends with an invisible character. |
| 4 | 400 `bad_request` | The origin is UK. |
| 5 | 409 `conflicts` | One that isn't withdrawn has the same supplier, a part number and a day in common, and another origin. The `message` has its id. |
| 6 | 409 `repeats` | A stored one, withdrawn or not, has the same supplier, origin, first day and last day, and a part number in common. The `message` has one such id, of one that isn't withdrawn if there is one. But a specialist may register it if all that it repeats are withdrawn. |

### A specialist's requests

An agreement or a rate with UK as a country gets 400 `bad_request`, and so does a rule with a `tolerance` and no `code_change`. Failing that, a 101st agreement gets 409. A withdrawal of an unknown declaration gets 404, before a bad reason gets 400.

## Limits

The service takes these on the clerk's word, and each can lower the duty:

- **Work.** Any amount other than 0 is accepted, so a subassembly that exists only on paper can earn origin with work of 0.01.
- **A carton entered as a second part** gets past `only_repacking`. So does a box that's entered as `assembled` under another code, with some work. Apart from that one refusal, the clerk says what's repacking.
- **A code padded with digits** gets past `code_too_short`, as 84145100 does beside 84145190. The service has no list of real codes.
- **A box's code sets the rate.** A repacked product is rated by its own code, and not its contents'.
- **A source on the wrong kind of part** still counts. A declaration isn't tied to a code, so a whole fan can use a motor's.
- **Other dates make another declaration.** So one that was withdrawn isn't a repeat if it's registered again with a day changed.
- **A name that only looks the same** is another name. One with a stray capital, or an invisible character inside it, escapes `conflicts` and `repeats`.

## What's proved, and what's only tested

`stet prove --thorough` checks the proofs, and `stet test --thorough --scripts` runs the tests. The proofs compare the code with a separate statement of the rules, in src/law.stet and the src/*_law.stet files. They cover calls that finish, and assume that the libraries work, such as the store's tables and the check of a token.

These are proved, given what's stored and the time:

- **Origin.** At every level, an assembly originates exactly when it meets the rule with the longest matching code, with no rounding. A part without a current declaration is foreign, and work that's entered as `repacked` never changes origin.
- **Tolerances.** One of 0 forgives nothing. Adding or raising one, with all else the same, never costs a product its UAE origin, or raises its duty.
- **Duty.** A ruling quotes the lowest duty that was earned, to the nearest fils, and never more than the standard duty. Its verdicts, blockers and assemblies are as described above. The ruling that's saved is the one that was decided.
- **Sources.** A part uses the registered declaration that's described above, and is judged as if that had been typed on it. "First registered" is proved as "lowest id". `declarations_used` and `evidence_until` are right.
- **Refusals.** The checks for a list's refusals 3 and 5 to 12, and a registration's 3, 5 and 6, find a fault exactly when there is one.

These are proved of every route, including any that's added later:

- No ruling, declaration or withdrawal is changed or removed, and no new ruling uses a withdrawn declaration.
- Nothing new is saved that a list's refusals 5 to 11, or a registration's 3 to 6, rule out. No agreement or rate is put with UK. For a list's destination, that rests on a check on every call.
- Only a caller with a specialist's role changes agreements, rules and rates, or withdraws a declaration. A token has that role only if it's in the specialists' list and not in the clerks'.

The limit of 100 agreements is checked on every change, and isn't proved. The rest is only tested:

- That a ruling is given the present time and data, that the other writes store what they were sent, and the lists of what's stored. Generated steps are compared with plain models.
- Which refusal comes first, what it says and which item it names, and which characters are invisible.
- Reading and writing JSON, signing in, the audit log, and that a valid request gets its reply, as when a specialist restores a declaration.
- That retries, races and crashes are safe, and that older releases' data reads back unchanged.
- That buying the blocking parts in the UAE is enough to earn origin, unless a rule is missing.
- That the largest lists are ruled on without overflowing or running out of memory. slow/extremes.sh tries more of them than the usual tests do.
