# Notes

## Open questions
None.

## Rules that must always hold
1. A part without a current declaration always counts as foreign.
2. The rule with the longest matching product code governs.
3. Repacking alone never changes origin.
4. Value thresholds are compared exactly: a product that's a fils short doesn't qualify.
5. We're only quoted a lower duty if the product has earned it under an agreement that covers the destination, and we're never quoted more than the standard duty.
6. Only customs specialists change agreements, rules and rates.
7. A ruling that we've been given is never lost or changed, even when the rules change later, or its list would now be refused.
8. We're never given a new ruling where the product's code, or an assembly's, is too short, as README.md defines that.
9. A retry under the same key never makes a second ruling. It gives the first, except that a specialist who has since become a clerk gets 409 `role_lowered`. The same goes for registering a declaration.
10. A registered declaration is never edited or deleted. Only a specialist withdraws one, and that's final.
11. No two declarations that aren't withdrawn give different origins for one supplier's part on one day.
12. No ruling that's saved after a declaration's withdrawal uses it, and its list of rulings has exactly those that did, even when requests race.
13. A part that uses a registered declaration is judged exactly as if that declaration had been typed.
14. Registering and withdrawing never change a ruling or a retry's answer, and older rulings gain no fields.
15. A rule with no tolerance, or one of 0, forgives no part, however cheap it is.
16. Adding or raising a tolerance never costs a product its UAE origin, and never raises its duty.
17. We're never given a new ruling on a list with an assembly that has no work.
18. No new declaration repeats another, even when requests race, unless a specialist is restoring a withdrawn one.
19. What we already have reads back unchanged, and its retry gets the first answer as rule 9 says, even if it would now be refused.

## Other rules
- A subassembly counts as a whole. One that meets its own rule is wholly local in the item above it, and one that doesn't is wholly foreign, even its local parts and work.
- A partner's product that's only repacked here gets no lower rate. A partner's parts can count as local in an assembly, but only a product of UAE origin gets an agreement's rate.
- Repacking and its packaging are neither local nor foreign value, so they can't tip a share or a tolerance either way. Duty is still charged on them.
- A declaration has to be current on the day of the ruling in Dubai, and serves for every agreement.
- There's no quota on what a clerk stores. The largest ruling takes about 30 MB of disk for good, and other requests may wait up to a second for each.
- An assembly with no matching rule is foreign, even if all of its parts are local.
- A local share is an assembly's work and local parts, over its work and all of its parts.
- An assembly meets a change of code if the foreign parts that don't make it total no more than the rule's tolerance of its price. Over that, none is forgiven. A repacked part is tested by its contents' codes, and counts for their value.
- A tolerated part is still foreign for the local share, and is blamed only for that.
- `tolerated` is shown whenever the change of code needed the tolerance, even if the assembly misses its share, or its share alone would do.
- A `tolerance` of null is the same as none. One of 0 is shown as 0.00, and needs a `code_change` as any other does.
- If an assembly misses its share, all of its foreign parts are named as blockers, though replacing some of them may be enough.
- A declaration is current on its first and last days. Declarations are taken as the clerk enters them.
- A list with a blank typed supplier that also repeats an id or passes a limit is refused for that first. A blank source comes before any of those. An agreement's name may be blank.
- A registration's 400 comes before `conflicts` and `repeats`.
- A declaration may be registered for days that are past. The part numbers are kept in the order that they were sent.
- A restored declaration has a new id, and the old one stays withdrawn. Declarations that an older release registered twice over both stand, so each has to be withdrawn.
- A retry of a registration has a `withdrawal` of null, as its first answer did, even if the declaration has since been withdrawn.
- A withdrawal's reason may be blank. A clerk gets 403 for any withdrawal. For a specialist, an unknown declaration's 404 comes before a bad reason's 400.
- An empty `?supplier=` matches no declaration.
- A list is judged by the register as it stood while the request ran. If a declaration that it used is withdrawn before the ruling is saved, the list is judged again.
- `evidence_until` counts a declaration even if the product would qualify without it, or its part is in a subassembly that's foreign.
- Apart from the lists that get `only_repacking`, the clerk says what's repacking.
- A repacked product whose contents have different origins has none.
- A bought product that's declared to be from AE can qualify as it is, if a rule gives it a rate.
- Duty is charged on all costs in the list, with no freight or insurance. Half a fils rounds up.
- A standard rate is found by the longest matching code too. If there's none, the list is refused with 422 `no_tariff`.
- If agreements tie for the lowest rate, the one whose id sorts first is named.
- Deleting an agreement deletes its rules. An agreement has no dates, and applies for as long as it's stored.
- A number with more than two decimal places is refused, and never rounded. A bought part has to cost something.
- An item's code is 6 to 12 digits, with no dots, and its id is unique in its list. An agreement's id is up to 64 lower-case letters, digits and hyphens. A path that doesn't fit gets 404.
- A list with UK as a country is refused for that after a repeated id or a limit, and before `only_repacking`. An older declaration of UK is still used, and doesn't match GB. An older agreement that has UK can still be given rules.
- The limits are 100 agreements, 1,000 items, 20 levels and 2 MB in a list, and 1,000,000,000 dirhams in one cost.
- An item's id may take 64 bytes, and a supplier's or an agreement's name 200. A 101st agreement gets 409.
- An `Idempotency-Key` lasts a day. After that, a retry makes a new ruling. Until then, another request under that key gets 409 `key_reused`, or `role_lowered` if its sender has become a clerk. That sender's retry of a PUT, a DELETE or a withdrawal gets 403.
- The log has an audit line for each write, with who tried it, the route, and the agreement, country, code or declaration in its path. So a registration's or a ruling's doesn't say what it was for. Nor does that of a clerk's PUT, DELETE or withdrawal, which is refused with 403.
- A token is revoked by taking it out of both settings and restarting. A setting with no tokens is written `{}`.
- A token that's in both settings has only a clerk's rights, under its name in `CLERK_TOKENS`.
