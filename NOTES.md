# Notes

## Rules that must always hold
1. A tire earns hours only while it's fitted to a working truck, and never earns the same hour twice. After any amendment too, it has only hours that its truck's readings allow.
2. A tire that's lost to an accident leaves both the promised and the achieved hours. Every other tire counts, and long lives offset early failures.
3. Neither the mine nor the supplier can decide a failure's cause in its own favor, and a decided cause never changes.
4. A line settles only when every tire is delivered and retired and every cause is decided. It settles once, and never changes afterward.
5. A settled line's interim and final credits add up to exactly what its shortfall is worth, which is never more than its counted tires cost.
6. No credit is spent twice, or with another supplier.
7. A supplier never sees or changes another supplier's orders, prices, tires, credits, depths, inspections or forecasts.
8. No fitting is taken away, or has a meter rewritten, without an entry that its own supplier can read and no other supplier can. An entry never changes, and stays even if its tire is deleted.
9. Once its failure is answered, only an arbiter can change a tire's hours, and nobody can once its line has settled.
10. Unused tread never raises a credit. A depth is decided only by agreement or a ruling, and then never changes.
11. Inspections and forecasts never change hours, credits or the room for interim credits. Once every tire is retired, the forecast credit is exactly the line's credit.
12. A tire always counts on exactly one line. A move never changes its hours, and always leaves an entry that its supplier can read.
13. No write succeeds while ignoring part of its body.
14. A correction or a replacement is applied whole, or is refused with its reason and changes nothing.
15. No credit note is entered twice under references that differ only in case, encoding or invisible characters.

## Other rules
These are the ones that neither SPEC.md nor README.md gives.

### Orders and credits
- **Sizes.** Money is whole cents in one currency. An order has up to 50 lines. A line has up to 1,000 tires, at up to 100,000,000,000 cents and 100,000 hours each. A meter reads up to 1,000,000, and a truck has up to 32 positions.
- **An order** is open until all of its lines are settled. A line still has to be settled if its hours are delivered, or it has no tires left on order. To mend a line's price or guarantee, lower its quantity to 0 and order again.
- **A shortfall is worth** unit price × shortfall hours ÷ guaranteed hours. That's rounded once for the whole line, with half a cent going to the mine. Extra hours offset early failures on the same line only.
- **A provisional shortfall** is the shortfall if every tire that isn't retired goes on to reach its guarantee, or keeps the hours that it has beyond that. An undecided failure goes by the shop's report.
- **An accident** excludes a tire even after it has passed its guarantee. Its extra hours then stop offsetting other tires, which can raise the credit.
- **If interim credits were too much,** the final credit is negative. If the mine has already spent the difference, its balance with that supplier is below zero until later credits make it up. There are no cash payments either way.
- **Credit is used** as an order is placed, so only on an order that comes after the credit was issued.

### Hours
- **A working truck** is one whose hour meter is advancing, and a running tire's hours go up to its truck's latest reading. A meter shows whole hours, so each fitting can earn up to an hour more, or less, than its truck worked. Those add up, so 20 one-minute fittings can earn 20 hours. If a meter is replaced, the shop goes on reporting the truck's total hours.
- **The shop may record events** late and in any order, but not more than five minutes ahead of the clock.
- **The shop may delete** a reading that isn't part of a fitting, a failure that nobody has answered, and a fitting of a tire that isn't retired, even one that an arbiter added. Of its deletions, only a fitting's leaves an entry.
- **A replacement** is a new fitting, with a new id. It has to have a removal, even if the fitting that it replaces was still running.
- **An entry** shows a running fitting's hours at the time that it was made. Correcting a truck's latest reading moves its running tires' hours with no entry, unless it changes their fittings' own meters.

### Failures, depths and moves
- **Every retirement** needs a decided cause. A tire may be retired without ever having been fitted, with no hours.
- **A dispute** is decided by an arbiter, unless the supplier gives in first. An arbiter may also decide a report that the supplier hasn't answered. The supplier's figures enter no total, and neither agreeing nor ruling alters the hours.
- **Depths.** A line's come from the purchase contract. A worn tire waives guaranteed hours × (its depth − `worn_mm`) ÷ usable tread, which is `new_mm` − `worn_mm`. That's rounded down for each tire, is never below 0, and can offset another tire's early failure. A dispute's or a ruling's depth may be above the tire's latest inspection, since that's only the shop's word.
- **A tire's forecast** is its latest inspection's hours × usable tread ÷ the tread that was gone by then, rounded down, or its present hours if those are more. An inspection's hours follow late records and amendments. In a line's forecast, a tire that has none counts as it does in the provisional shortfall.
- **Moves.** A moved tire's shortfall makes room for interim credits on its new line, even if the old line has already credited it, and the old line's final credit takes that back. Its earlier entries are listed under the line that they were made on, and its `serial` finds them all. A tire that was reported with no depth may move to a line that has depths, and waives nothing there. One that was booked to the wrong supplier has to be deleted and entered again, and has no remedy once its failure is answered.

### Names and callers
- **Names.** Suppliers' and trucks' names and orders' references are unique. Serials and credit notes' references are unique for each supplier. Case follows Unicode's default rules, so Turkish `Işık` and `IŞIK` are two names, though the database's locale may also take `İ` for `i`. Invisible characters include control characters, and are ignored anywhere in a name. A name, reference or description is saved with its accents composed (NFC), and with no invisible characters at its ends. It's a 400 if nothing else is left, if an end then has a space, a tab or a line break, or if there's a NUL inside it.
- **A supplier may learn two things of the others.** Ids count up across all suppliers, so it can tell from the gaps that others have orders, and how many lines, tires, fittings, amendments, inspections, failures and credits. And another's fitting or removal on the same truck is a reading like any other, so it sees its own running tire's hours go up then, though not why.
- **Both sides trust the admins.** An admin can issue a token for a supplier's or an arbiter's account, and so can decide a cause or amend hours.
- **A token that's revoked or replaced** is refused even on a request that's still arriving. A change that the database has already begun may finish.
