# Notes

## Open questions
SPEC.md is silent on these. Each has the answer that the service gives today.

- **Does a subassembly count as a whole?** Yes. One that meets its own rule is wholly local in the item above it, and one that doesn't is wholly foreign, even its local parts and work.
- **Does a partner country's product get the lower rate if it's only repacked here?** No. A partner's parts can count as local in an assembly, but only a product of UAE origin gets an agreement's rate.
- **Is the cost of repacking local value?** It's neither local nor foreign, so it can't tip a share either way. Duty is still charged on it.
- **Who says that work is only repacking?** The clerk does. The service can't tell if repacking is submitted as assembly.
- **On which day must a declaration be current?** The day of the ruling, in Dubai. A clerk can't choose another.
- **Is a declaration for one agreement?** No. It names a country of origin, which every agreement accepts.

## Rules that must always hold
1. A part without a current declaration always counts as foreign.
2. The rule with the longest matching product code governs.
3. Repacking alone never changes origin.
4. Value thresholds are compared exactly: a product that's a fils short doesn't qualify.
5. We're only quoted a lower duty if the product has earned it under an agreement that covers the destination, and we're never quoted more than the standard duty.
6. Only customs specialists change agreements, rules and rates.
7. A ruling that we've been given is never lost or changed, even when the rules change later.

## Other rules
- An assembly with no matching rule is foreign, even if all of its parts are local.
- A local share is an assembly's work and local parts, over its work and all of its parts.
- Every foreign part has to pass a change of code, however cheap it is. A repacked part is tested by its contents' codes.
- If an assembly misses its share, all of its foreign parts are named as blockers, though replacing some of them may be enough.
- A declaration is current on its first and last days. Declarations are taken as the clerk enters them.
- A repacked product whose contents have different origins has none.
- A bought product that's declared to be from AE can qualify as it is, if a rule gives it a rate.
- Duty is charged on all costs in the list, with no freight or insurance. Half a fils rounds up.
- A standard rate is found by the longest matching code too. If there's none, the list is refused with 422 `no_tariff`.
- If agreements tie for the lowest rate, the one whose id sorts first is named.
- Deleting an agreement deletes its rules. An agreement has no dates, and applies for as long as it's stored.
- A number with more than two decimal places is refused, and never rounded. A bought part has to cost something.
- An item's code is 6 to 12 digits, with no dots, and its id is unique in its list. A country is any two capital letters. An agreement's id is up to 64 lower-case letters, digits and hyphens. A path that doesn't fit gets 404.
- The limits are 100 agreements, 1,000 items, 20 levels and 2 MB in a list, and 1,000,000,000 dirhams in one cost.
- If a ruling's reply is over 1 MiB, a retry under the same key gets 409 `already_done`. The ruling is in `GET /rulings`.
- A token is revoked by taking it out of its setting and restarting.
- A token that's in both settings has only a clerk's rights, under its name in `CLERK_TOKENS`.
