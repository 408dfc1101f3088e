# Notes

## Rules that must always hold
1. A part without a current declaration always counts as foreign.
2. The rule with the longest matching product code governs.
3. Repacking alone never changes origin.
4. Value thresholds are compared exactly: a product that's a fils short doesn't qualify.
5. We're only quoted a lower duty if the product has earned it under an agreement that covers the destination, and we're never quoted more than the standard duty.
6. A rule with no tolerance, or one of 0, forgives no part, however cheap it is. Adding or raising a tolerance never costs a product its UAE origin, and never raises its duty.
7. We're never given a new ruling on a list with an assembly that has no work, or with a code that's too short, as README.md defines that.
8. What we already have reads back unchanged, even if it would now be refused. A ruling is never lost or changed, and gains no fields, whatever later happens to the rules or the register. A retry under the same key never makes a second ruling or declaration. It gets the first answer, unless its sender was a specialist and has become a clerk.
9. Only customs specialists change agreements, rules and rates, or withdraw a declaration.
10. A registered declaration is never edited or deleted, and its withdrawal is final.
11. No two declarations that aren't withdrawn give different origins for one supplier's part on one day. No new one repeats another, even when requests race, unless a specialist is restoring a withdrawn one.
12. No ruling that's saved after a declaration's withdrawal uses it, and its list of rulings has exactly those that did, even when requests race.
13. A part that uses a registered declaration is judged exactly as if that declaration had been typed.

## Other rules

### Origin
- A local share is an assembly's work and local parts, over its work and all of its parts. Repacking and its packaging count in neither.
- A subassembly counts as a whole. One that meets its own rule is wholly local in the item above it, and one that doesn't is wholly foreign, even its local parts and work.
- An assembly with no matching rule is foreign, even if all of its parts are local.
- For a change of code, a repacked part is tested by its contents' codes, and counts for their value.
- A repacked product has the origin that all its contents share, or else none. So a partner's product that's only repacked here gets no lower rate.
- A bought product that's declared to be from AE can qualify as it is, if a rule gives it a rate.
- Blockers start from the product, or from a repacked product's contents that aren't from the UAE. Inside each are the foreign parts that count against a test that it failed. For a share that's all of them, though replacing some may be enough.

### Duty and agreements
- Duty is charged with no freight or insurance. Half a fils rounds up.
- If agreements tie for the lowest rate, the one whose id sorts first is named.
- Deleting an agreement deletes its rules. An agreement has no dates, and applies for as long as it's stored.

### Declarations
- A declaration is taken as the clerk enters it, and serves for every agreement. It has to be current on the day of the ruling in Dubai, and is so on its first and last days.
- A declaration may be registered for days that are past. The part numbers are kept in the order that they were sent.
- A restored declaration has a new id, and the old one stays withdrawn.
- A list is judged by the register as it stood while the request ran. If a declaration that it used is withdrawn before the ruling is saved, the list is judged again.
- `evidence_until` counts a declaration even if the product would qualify without it, or its part is in a subassembly that's foreign.
- An empty `?supplier=` matches no declaration.

### What may be sent
- A number with more than two decimal places is refused, and never rounded. A bought part has to cost something, and no cost may be over 1,000,000,000 dirhams.
- An item's code is 6 to 12 digits, with no dots. An agreement's id is up to 64 lower-case letters, digits and hyphens. A path that doesn't fit gets 404.
- An item's id or a part number may take 64 bytes, and a supplier's or an agreement's name 200. An agreement's name and a withdrawal's reason may be blank.
- A `tolerance` of null is the same as none. One of 0 is shown as 0.00.
- There's no quota on what a clerk stores. The largest ruling takes about 30 MB of disk for good, and other requests may wait up to a second for each.

### Retries
- A retry of a registration has a `withdrawal` of null, as its first answer did, even if the declaration has since been withdrawn.
- A specialist who has become a clerk gets 403 for a retry of a PUT, a DELETE or a withdrawal.

### Older releases' data
- What's stored with UK can still be read, and deleted or withdrawn. Such a declaration is still used, and doesn't match GB. Such an agreement can still be given rules.
- Declarations that were registered twice over both stand, so each has to be withdrawn.
- A key that an older release used for a ruling of over 1 MiB has no id with it, so its retry gets 409 `already_done` for the rest of its day.

### Tokens and the log
- A token is revoked by taking it out of both settings and restarting. A setting with no tokens is written `{}`.
- A token that's in both settings has only a clerk's rights, under its name in `CLERK_TOKENS`.
- The log has an audit line for each write, with who tried it, the route, and the agreement, country, code or declaration in its path. So a registration's or a ruling's doesn't say what it was for. Nor does that of a clerk's PUT, DELETE or withdrawal, which is refused with 403.
