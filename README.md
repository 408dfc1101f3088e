# Country of Origin Rulings

An HTTP service that follows an assembled product's parts to decide whether it qualifies for lower import duty under each stored trade agreement. Customs specialists enter agreements, origin rules and standard rates. Clerks register suppliers' declarations, submit a nested parts list, and get a ruling with the origin, the duty and the parts that prevent a better rate. NOTES.md has the choices that were made where SPEC.md is silent.

## Running it

    stet build
    SPECIALIST_TOKENS=sara:[REDACTED] CLERK_TOKENS=carl:[REDACTED] tmp/main

Each setting is a list of `name:token` pairs, with commas between. Use random tokens of your own. The service listens on `HOST` and `PORT` (127.0.0.1:8080), and keeps its data in `DATA` (data/). Give it at least 1 GB of memory, so that it can rule on the largest lists.

```sh
sara='Authorization: Bearer [REDACTED]'
carl='Authorization: Bearer [REDACTED]'
curl -H "$sara" -X PUT 127.0.0.1:8080/tariffs/IN/8414 --json '{"rate": 20}'
curl -H "$sara" -X PUT 127.0.0.1:8080/agreements/india \
  --json '{"name": "UAE-India CEPA", "destinations": ["IN"], "cumulates_with": ["IN"]}'
curl -H "$sara" -X PUT 127.0.0.1:8080/agreements/india/rules/84 \
  --json '{"min_local_share": 40, "code_change": "heading", "rate": 0}'

curl -H "$carl" 127.0.0.1:8080/rulings --json '{"destination": "IN", "product":
  {"kind": "assembled", "id": "fan", "code": "841451", "work_cost": 14.99, "parts": [
    {"kind": "bought", "id": "motor", "code": "850110", "cost": 60.01},
    {"kind": "bought", "id": "blades", "code": "841490", "cost": 25, "declaration":
      {"supplier": "Pune Plastics", "origin": "IN", "valid_from": "2026-01-01", "valid_until": "2035-12-31"}}]}}'
```

That fan is 39.99% local, so it pays the standard 20.00. Its ruling shows a `shortfall` of 0.01, and names the motor, which has no declaration.

## Routes

Anyone with a token may read everything, submit a list and register a declaration. Only specialists may PUT, DELETE or withdraw a declaration.

| Path | Methods | |
|-|-|-|
| `/agreements` | GET | |
| `/agreements/:id` | GET, PUT, DELETE | `destinations` grant its rates. Parts from AE and from `cumulates_with` count as local. |
| `/agreements/:id/rules` | GET | |
| `/agreements/:id/rules/:code` | PUT, DELETE | The `rate` that's earned by a `min_local_share`, a `code_change` (`chapter`, `heading` or `subheading`), or both. With `"needs": "either"`, one of the two is enough. A `code_change` may have a `tolerance`. |
| `/tariffs/:country` | GET | |
| `/tariffs/:country/:code` | PUT, DELETE | The standard `rate`. |
| `/rulings` | GET, POST | The newest is listed first. Send an `Idempotency-Key` header to make a retry safe: for a day, it gets 201 and the first ruling, whatever its size and however the data has changed. But a specialist who has since become a clerk gets 409 `role_lowered`, and has to find it in the list. |
| `/rulings/:id` | GET | |
| `/declarations` | GET, POST | A `supplier`, an `origin`, `valid_from`, `valid_until` and 1 to 200 different `part_numbers`. An `Idempotency-Key` works as for rulings. The newest is listed first, and `?supplier=` keeps one supplier's. |
| `/declarations/:id` | GET | It also has `entered_by`, `entered_at`, and a `withdrawal` that's null or has `by`, `at` and `reason`. |
| `/declarations/:id/withdrawal` | POST | A `reason` of 1 to 200 bytes. It's final, and a second changes nothing. |
| `/declarations/:id/rulings` | GET | The rulings that used it, listed as `/rulings` lists them. |
| `/healthz` | GET | It needs no token. |

A `:code` is the first 1 to 12 digits of a product code. Rates and shares are percentages, and money is in dirhams, all to two decimal places. A list takes `?limit=` and `?from=`, and returns `items` and `next`. Pass `next` as `from` until it's null.

A country is any two capital letters except UK. That gets 400 `bad_request`, which says to use GB, as a list's destination, a typed or registered origin, one of an agreement's countries, or the country of a rate that's put. What an older release stored with UK can still be read, and deleted or withdrawn.

An item's `kind` is `bought`, `assembled` or `repacked`, and the last two have the same fields. A `cost` is for the whole quantity that's used. A `work_cost` is what that step adds: labour, overhead and profit. A repacked item's `parts` are its contents, and its packaging goes in its `work_cost`.

A character is invisible if Unicode calls it white space, a control character or default ignorable. A supplier or part number that has nothing else is blank, and gets 400 `bad_request` in a typed declaration, a source or a registration. So does a registration whose supplier or part number begins or ends with one. Names are kept as they were sent, and match exactly.

A list is refused with 400 `only_repacking` if an `assembled` item, at any level, has exactly one part, and their codes have the same first six digits. For this, a repacked part counts as its contents, however deep the boxes go. Enter such an item as `repacked`, or add its work to the assembly inside it. Two or more parts are accepted whatever their codes, since real parts share codes.

A list is refused with 400 `no_work` if an `assembled` item, at any level, has a `work_cost` of 0. Enter its work, or move its parts into the assembly above. That comes after every other 400. Repacking may cost nothing.

A code is too short if a stored code is longer and begins with it, as 841451 is beside 84145190. A list is refused with 422 `code_too_short`, and one such longer code in the `message`, in these cases alone:

- The product's own code, whatever its kind, is too short for the destination's standard rates.
- The code of the product, or of any `assembled` item in it, is too short for the rules of an agreement that covers the destination.

That comes after any 400, and before `no_tariff`. All three refusals store nothing, and put the path of the first such item in `field`, as in `product.parts[1]`. An item comes before its parts.

A ruling has the `standard_duty`, the lowest `duty` that was earned, the `agreement` that gives it, and one of these `verdicts` for each agreement:

| Field | |
|-|-|
| `outcome` | `qualifies`, or else the first that applies of `destination_not_covered`, `no_rule`, `no_lower_rate` and `not_originating`. |
| `origin` | The country, or null if none has been shown. |
| `duty` | The rate and the amount under this agreement. |
| `assemblies` | Each assembly's origin, the rule that governed it, its local share, which tests it met, and any total that was `tolerated`. |
| `missed_duty` | If it's `not_originating`, the duty that it could have had. |
| `blockers` | If it's `not_originating`, the items in the way, from the product down. Each says which `assembly` it's in, which tests it `prevents`, and the `reason`: `no_declaration`, `declaration_expired`, `declaration_not_yet_valid`, `declaration_withdrawn`, `declared_elsewhere`, `no_rule` or `rule_not_met`. |

## Tolerances

A rule with a `code_change` may have a `tolerance` from 0 to 100, as in `{"code_change": "heading", "tolerance": 10, "rate": 0}`. It's shown wherever the rule is, and left out if there's none. One without a `code_change` gets 400 `bad_request`.

An assembly at any level then meets the change of code if its foreign parts that don't make the change add up to no more than that percentage of its price. A foreign subassembly counts whole. **The price is the entry's `value`, which is all the costs in the assembly except repacking.** If repacking counted, as it does in a `customs_value`, a box could earn origin.

If an assembly meets the change of code only thanks to the tolerance, its entry in `assemblies` has that total as `tolerated`, for the certificate. No other entry has the field. A tolerated part isn't blamed for `code_change`, but is still foreign for the local share. Over the tolerance, all the parts that don't make the change are blamed.

## The register of declarations

A bought item may have `"source": {"supplier": "Gulf Motors", "part_number": "M-1"}` in place of a `declaration`. It then uses a declaration that's registered for exactly that supplier and number, and is current and not withdrawn. Of several, it uses the one that ends last, and then the first registered. With none it's foreign, and as a blocker it has the first of these reasons that applies:

1. `declaration_withdrawn`: a withdrawn one covers today.
2. `declaration_expired`: one that isn't withdrawn has ended.
3. `declaration_not_yet_valid`: one that isn't withdrawn is yet to begin.
4. `no_declaration`.

**The register doesn't affect a typed `declaration`.** One that's typed on a part still counts after the same declaration is withdrawn from the register, even if the register gives another origin, and its ruling is in no declaration's list.

A declaration is never edited or deleted, and renewals may overlap. But a new one gets 409 `conflicts`, with the other's id in the `message`, if one that isn't withdrawn has the same supplier, a part number and a day in common, and another origin.

Failing that, a new one gets 409 `repeats` if a stored one, withdrawn or not, has the same supplier, origin, first day and last day, and a part number in common. The `message` has one such id, of one that isn't withdrawn if there is one. But a specialist may register it if all that it repeats are withdrawn.

A ruling has two fields about its declarations, unless it was given before there was a register. Lists of rulings leave them out.

| Field | |
|-|-|
| `declarations_used` | The `item`, the `declaration` and the `origin` for each part that used a registered declaration, whatever the outcome, in the list's order. |
| `evidence_until` | When to chase a renewal. It's the earliest `valid_until` of the declarations that its parts used, typed or registered, that are current and local under the ruling's `agreement`. It's null if there's no such agreement or declaration. |

## Limits

The service takes these on the clerk's word, and each can lower the duty:

- **Work.** Any amount other than 0 is accepted, so a subassembly that exists only on paper can earn origin with work of 0.01.
- **A carton entered as a second part** gets past `only_repacking`. So does a box that's entered as `assembled` under another code, with some work.
- **A code padded with digits** gets past `code_too_short`, as 84145100 does beside 84145190. The service has no list of real codes.
- **A box's code sets the rate.** A repacked product is rated by its own code, and not its contents'.
- **A source on the wrong kind of part** still counts. A declaration isn't tied to a code, so a whole fan can use a motor's.
- **Other dates make another declaration.** So one that was withdrawn isn't a repeat if it's registered again with a day changed.

## What's proved, and what isn't

The proofs cover calls that finish, and assume that the libraries work, such as the store's tables and the check of a token. What they compare the code with is in src/law.stet and the six src/*_law.stet files, which never run.

**Origin,** at every level of a parts list:

- A part without a current declaration counts as foreign.
- The rule with the longest matching code governs, and an assembly originates exactly when it meets that rule.
- Shares are compared exactly, with no rounding. A change of code compares 2, 4 or 6 digits.
- A change of code is met exactly when the foreign parts that don't make it are within the tolerance, with no rounding. With no tolerance, or one of 0, every foreign part has to make it.
- Adding or raising tolerances, with all else the same, never costs a product its UAE origin, and never raises the ruling's `duty`.
- Work that the clerk enters as `repacked` never changes origin. Repacked goods have the origin that all their contents share, and putting an assembly's parts in a box doesn't change its origin, even under a tolerance.

**The duty that's quoted,** given what's stored and the time:

- The check of a list's ids and size passes exactly when its ids differ and it's within 1,000 items and 20 levels. No other list is judged.
- Judging a list gives a ruling exactly when no code is too short and the destination has a matching standard rate.
- The check for `only_repacking`, `no_work`, blank names and a typed origin of UK refuses exactly the lists that have any of them, at any level. The check for short codes finds one exactly in the cases above.
- The `customs_value` is the sum of all the list's costs, and every amount of duty is its rate times that, to the nearest fils.
- The `standard_duty` has the destination's longest matching rate.
- There's one verdict for each stored agreement, judged on the day in Dubai (for any time from 1970 to the year 9000). It has the agreement's rate exactly when the product is of UAE origin, the destination is covered and that rate is lower. Otherwise it has the standard rate. Its `outcome`, `origin` and `missed_duty` are as the table above says.
- The ruling's `duty` is the lowest that was earned under any stored agreement, and `agreement` names the first that gives it. If none was earned, it's the standard duty. It's never more than that.
- The ruling that `POST /rulings` saves is the one that was decided for the submitted list. Its reply is made either from that ruling, with the id under which it was saved, or from one that it read back, as for a retry.

**The register,** given what's stored and the time:

- A part with a source uses just the declaration that's described above, or has the reason that's described there. "First registered" is proved as "lowest id".
- A part that uses a registered declaration is judged exactly as if that had been typed on it.
- `declarations_used` and `evidence_until` are as their table says, for the same declarations that the verdicts were judged by.
- The check for conflicts finds one exactly when there is one, and the id that it gives is a conflicting declaration's. So does the check for repeats, which gives a withdrawn one only if they all are.

**What's reported:**

- `assemblies` has every assembly, with its true origin, rule, values and tests. Its share is rounded down.
- An assembly's `shortfall` is the least foreign value that would have to become local for it to meet its share. That's at the same total value, so adding that much work may not be enough.
- An assembly has `tolerated` exactly when it meets the change of code only thanks to the tolerance. That's so even if it misses its share, or its share alone would do.
- If a verdict is `not_originating`, its `blockers` start from the product, or for a repacked product, from its contents that aren't from the UAE. Inside each blocker, they have exactly the foreign parts that count against a test that it failed. Each has its true `reason`, `assembly` and `prevents`. Other verdicts have none.
- No part is blamed in an assembly that counts it as local or that has earned its origin, or for a test that was met. A blocker that misses its rule always has a blocker inside it.

**Stored data and roles,** for every route, including any that's added later. The first four are also checked on every change.

- Only a caller with a specialist's role changes agreements, rules and rates. No rule is left without its agreement.
- No route changes or removes a stored ruling, adds a field to an older one, or saves one without its parts list and its two fields about declarations.
- No route changes or removes a declaration or a withdrawal, and only a caller with a specialist's role withdraws one.
- No new ruling has a declaration in `declarations_used` that's withdrawn as the ruling is saved.
- Each declaration is filed under its supplier and each of its part numbers, and no others. No two that aren't withdrawn give the same supplier's part number different origins on one day. Names and numbers have to match exactly, so one with a stray capital, or an invisible character inside it, counts as another.
- No new declaration has a supplier or a part number that's blank, or begins or ends with an invisible character.
- No new declaration repeats a stored one, unless the caller has a specialist's role and all that it repeats are withdrawn. That a specialist is then let through is only tested.
- No new ruling is saved on a list in which an assembly, once any boxes are opened, has just one part, and their codes have the same first six digits. Other repacking that's entered as `assembled` isn't caught, and can earn origin.
- No new ruling is saved on a list with an assembly that has no work, a blank supplier or part number, or a code that's too short for the rules and rates as they are when it's saved.
- No new ruling has UK as its destination or a typed origin, and no new declaration has it as its origin. No agreement or rate is added or changed to one with UK. For a destination, that rests on a check on every call that the one that's saved is the one that was submitted.
- A token gets a specialist's role only if it's in the specialists' list and not in the clerks'. A clerk's role is lower.

The limit of 100 agreements is only checked at run time, on every change.

The rest is only tested:

- That a ruling is given the present time and the data as it stands, and that the PUT and DELETE routes store what they were sent. Generated edits are compared with a plain model.
- Which characters are invisible. Every character is compared with Unicode's lists.
- Which item a refusal names, its status and message, and which refusal comes first.
- That registering and withdrawing store what they were sent, which of their requests are refused as malformed, and the lists of declarations and of a declaration's rulings. Generated steps are compared with a plain model.
- That only a retry is answered with what's read back, and that it gets its first ruling or declaration, at any size, unless it gets `role_lowered`. A key that an older release used for a ruling of over 1 MiB has no id with it, so its retry gets 409 `already_done` for the rest of its day.
- That an older release's rules and rulings read back unchanged, and that its rulings are retried without the newer fields. Also that what it accepted is read and retried as before, even if it would now be refused.
- Reading and writing JSON (including which tolerances are refused, and which fields are left out), that a valid request gets its reply, reading a ruling back, and paging.
- That buying the blocking parts in the UAE is enough to earn origin, unless a rule is missing.
- Reading the two settings of tokens, that a valid token is let in, and that a stranger isn't.
- That rulings survive crashes, that retries and races are safe, and that the largest lists are ruled on, without overflowing or running out of memory. slow/extremes.sh tries more of those than the gate does.
- That the audit log names the agreement, country, code or declaration in the path of each write that the caller's role allows. For a new ruling or declaration, and for a clerk's write that gets 403, it has the caller and the route, but not what the write was for.
