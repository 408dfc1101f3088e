# Notes

## Open questions
SPEC.md is silent on these. Each has the answer that the service gives today.

- **Does a subassembly count as a whole?** Yes. One that meets its own rule is wholly local in the item above it, and one that doesn't is wholly foreign, even its local parts and work.
- **Does a partner country's product get the lower rate if it's only repacked here?** No. A partner's parts can count as local in an assembly, but only a product of UAE origin gets an agreement's rate.
- **Is the cost of repacking local value?** It's neither local nor foreign, so it can't tip a share either way. Duty is still charged on it.
- **Who says that work is only repacking?** The clerk does. The service can't tell if repacking is submitted as assembly.
- **On which day must a declaration be current?** The day of the ruling, in Dubai. A clerk can't choose another.
- **Is a declaration for one agreement?** No. It names a country of origin, which every agreement accepts.

## Rules that must always hold
1. A part without a current declaration always counts as foreign.
2. The rule with the longest matching product code governs.
3. Repacking alone never changes origin.
4. Value thresholds are compared exactly: a product that's a fils short doesn't qualify.
5. We're only quoted a lower duty if the product has earned it under an agreement that covers the destination, and we're never quoted more than the standard duty.
6. Only customs specialists change agreements, rules and rates.
7. A ruling that we've been given is never lost or changed, even when the rules change later.
