# Reviews

## 2027-01-06, of commit aac9957

**No bug was found.** Five gaps are listed below for the owner to decide.

### What was tried, on the built server
- 9,000 random steps were compared with a model written for this review: edits, deletions, declarations, withdrawals, kills, and nested lists with boxes, sources and tolerances. All 5,409 rulings agreed, and after a restart they read back and were retried byte for byte. Refusals and paged lists agreed too.
- The edges of tolerances, costs, dates and depth; repeated and unknown fields; odd text in ids, suppliers, keys and queries; strangers, and a clerk on each specialist's route; two older releases' data.
- Races of conflicting declarations, of twins under one key, and of rulings with a withdrawal. Six callers through 12 restarts used 4,797 keys, and ended with exactly 4,797 rulings.
- Rulings of 73 MB within 1 GB of memory. One takes about 1 s, even if a withdrawal races it, and eight at once take 5.5 s. Of eight such reads at once, one got 503. A list of 999 sources, each with 730 declarations, takes 2.2 s under an agreement of 20,000 rules.
- Data files cut short or removed, and the data folder linked, replaced in use, or opened twice. The server kept everything or refused to go on, with one exception. With its journal cut in half by hand after a kill, it started with 139 of the 300 rulings given 15 s before, and logged only a torn last line. With 75 s before the kill, none was lost. That's the store's recovery from outside damage, so it isn't counted as a bug.

### For the owner to decide
Each follows from a rule or a limit in README.md or NOTES.md. In these cases the standard rate is 20 and the agreement's is 0. A fan is an 841451, and parts are undeclared.

1. **Should repacking count in a tolerance's price?** The rule needs a change of heading, with a tolerance of 10. A fan is assembled for 30 from blades 841490 of 10, and a motor 850110 of 55 that's repacked for 5. Its `customs_value` is 100.00, so by the ticket's sum it qualifies. The program takes the price as 95.00, and **charges 20.00**. That keeps SPEC.md's rule that repacking never changes origin, and is the open question in NOTES.md.
2. **Should packaging be enough to get past `only_repacking`?** Each of these foreign fans gets UAE origin and **pays 0.00**. README.md named only the first way.
   - Under a 40% share, a fan is "assembled" for 40 from a fan of 59.99 and a carton 481910 of 0.01.
   - Under a change of heading, a fan of 100 is "assembled" for 0 into a carton 481910, and that's "assembled" for 0 into a fan.
3. **Should a clerk be able to get round a specialist's withdrawal?** Once its declaration of AE is withdrawn, a bought fan of 100 pays 20.00. It **pays 0.00** again, with no warning, if a clerk types the same declaration on it, or registers it afresh. If it had been registered twice, withdrawing one just moves new rulings to the other. None of those rulings is in the withdrawn declaration's list.
4. **Should a supplier's name be more than invisible characters, and should stray spaces matter?** A declaration from a supplier of just U+200B, U+200F or U+0000 counts, and that fan **pays 0.00**, though a name of one space is refused. Also, "W" and "W " can give one part number the origins AE and CN on the same days, with no 409.
5. **Should a box's code set the rate?** With a standard rate of 5 for 48, a fan of 100 that's repacked as a 481910 **pays 5.00**, and not 20.00. The owner has already said that the clerk classifies it, so this is only a reminder of what that allows.

### Also seen
NOTES.md says that each write's audit line names the declaration that it was for. A withdrawal's does, but a registration's has only `POST /declarations caller carl`. The declaration itself has `entered_by` and `entered_at`.
