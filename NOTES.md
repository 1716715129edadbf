# Notes

## Rules that must always hold
1. A tire earns hours only while it's fitted to a working truck, and never earns the same hour twice. After any amendment too, it has only hours that its truck's readings allow.
2. A tire that's lost to an accident leaves both the promised and the achieved hours. Every other tire counts, and long lives offset early failures.
3. Neither the mine nor the supplier can decide a failure's cause in its own favor, and a decided cause never changes.
4. A line settles only when every tire is delivered and retired and every cause is decided. It settles once, and never changes afterward.
5. A settled line's interim and final credits add up to exactly what its shortfall is worth, which is never more than its counted tires cost.
6. No credit is spent twice, or with another supplier.
7. A supplier never sees or changes another supplier's orders, prices, tires, credits, depths, inspections or forecasts.
8. No fitting is taken away, or has a meter rewritten, without an entry that its own supplier can read and no other supplier can. An entry never changes, and stays even if its tire is deleted.
9. Once its failure is answered, only an arbiter can change a tire's hours, and nobody can once its line has settled.
10. Unused tread never raises a credit. A depth is decided only by agreement or a ruling, and then never changes.
11. Inspections and forecasts never change hours, credits or the room for interim credits. Once every tire is retired, the forecast credit is exactly the line's credit.
12. A move never changes a tire's hours, and a tire always counts on exactly one line.
13. No tire changes line without an entry that its supplier can read.
14. No write succeeds while ignoring part of its body.
15. A correction or a replacement is applied whole, or is refused with its reason and changes nothing.
16. No credit note is entered twice under references that differ only in case, encoding or invisible characters.

## Rules that the owner has decided
- **A shortfall's worth.** Each missing hour is credited at the price that was paid for it: unit price × shortfall hours ÷ guaranteed hours. That's rounded once for the whole line, to the nearest cent, with a half going to the mine. Extra hours offset early failures on the same line only, and the mine never pays for them.
- **Unused tread.** A tire whose cause is wear waives guaranteed hours × (its depth − `worn_mm`) ÷ usable tread, rounded down for each tire, and never below 0. Those hours leave the line's promised hours, so they can offset another tire's early failure. A defect, an accident or a report with no depth waives nothing.
- **A line's depths** are set by the buyer alone. They come from the purchase contract, and the supplier can read them.
- **A failure's depth** is the shop's, unless a ruling gives another. On a line with depths a report needs one, which can't be above the tire's latest inspection. A dispute or a ruling can only give one if the report did.
- **A tire's forecast** is its latest inspection's hours × usable tread ÷ the tread that was gone by then, rounded down, or its present hours if those are more. It has none once it's retired, or unless that inspection has some hours and a tenth of the usable tread is gone.
- **A line's forecast** supposes that each tire with a forecast wears fully out at those hours. The others count as they do in the provisional shortfall.
- **Closing a line.** It stays open until every tire is retired, even once its hours are delivered, since a later accident can still take hours out of the total.
- **A working truck** is one whose hour meter is advancing. A tire earns what the meter gains between its fitting and its removal, in whole hours. A meter may tick over during the shortest fitting, so each fitting can earn up to an hour more, or less, than its truck worked. Those add up, so 20 one-minute fittings can earn 20 hours.
- **A dispute** is decided by an arbiter, which is a role of its own, unless the supplier gives in first. An arbiter may also decide a report that the supplier hasn't answered, or silence could hold up a credit forever.
- **An accident** excludes a tire even after it has passed its guarantee. Its extra hours then stop offsetting other tires, which can raise the credit.
- **A provisional shortfall** is the shortfall if every tire that isn't retired goes on to reach its guarantee, or keeps the hours that it has beyond that. An undecided failure goes by the shop's report.
- **If interim credits were too much,** the final credit is negative. If the mine has already spent the difference, its balance with that supplier is below zero until later credits make it up. There are no cash payments either way.
- **A later purchase** is an order from the same supplier that's placed after the credit was issued. Credit is used as the order is placed.
- **A move** puts a tire on another line that has one left to deliver, with its whole history. It then counts on that line's terms, and the old line waits for another tire. The shop or an arbiter may move a tire, but a retired one takes an arbiter. Interim credits stay on the line that they were issued for.
- **A tire never moves to another supplier's line.** Its fittings, inspections, failure and entries are its first supplier's, and rule 7 keeps them from any other. So a tire that was booked to the wrong supplier has to be deleted and entered again, and has no remedy once its failure is answered.
- **A measured tire only moves to a line that all of its depths fit,** even a disputed one. So the new line has to have depths, and no depth on the tire's record may be above its `new_mm`.
- **A supplier may learn two things of the others.** Ids count up across all suppliers, so it can tell from the gaps that others have orders, and how many lines, tires, fittings, amendments, inspections, failures and credits. And another's fitting or removal on the same truck is a reading like any other, so it sees its own running tire's hours go up then, though not why.
- **A correction's reason** is read by every supplier whose fitting it changes. So an arbiter should keep serials, prices and suppliers' names out of it.
- **Case** follows Unicode's default rules, which pair I with i. So Turkish `Işık` and `IŞIK` are two names.
- **Both sides trust the admins.** An admin can issue a token for any account but the first, including a supplier's or an arbiter's, and so can decide a cause or amend hours.
- **A caller's use isn't limited.** A supplier can issue one-cent credits up to its shortfall, about 100 a second, and none is ever deleted. Each reading is compared with all of its truck's others, which takes 20 ms at 27,000 readings and 200 ms at 500,000, so hourly readings suit it and one a minute doesn't. A correction does that for each of its times, so the largest takes about 1 s and 7 s.

## Other rules
- Money is whole cents in one currency.
- An order has up to 50 lines. A line has up to 1,000 tires, at up to 100,000,000,000 cents and 100,000 hours each. A meter reads up to 1,000,000, and a truck has up to 32 positions.
- An order is open until all of its lines are settled. A line with no shortfall, or no tires left on order, still has to be settled.
- A line's price and guarantee never change. To mend a mistake, lower its quantity to 0 and order again. Credit that the order no longer needs goes back to the balance.
- Depths are whole millimeters, from 0 to 200. A line's are fixed once it has settled, and while any of its tires has a depth on record. No tire's depth is above its line's `new_mm`, or on a line that has none.
- A tire has one inspection at a time, none before its delivery, and no more tread at a later one. A retired tire's inspections can't be added to or deleted.
- An inspection's hours are those that its tire had earned by the readings at or before its time, so they follow late records and amendments.
- Every retirement needs a decided cause, even wearing out. A tire may be retired without ever having been fitted, with no hours.
- A dispute has to differ from the record in its cause, its hours or its depth. The supplier's figures enter no total and never change, and neither agreeing nor ruling alters the hours.
- A dispute's or a ruling's depth may be above the tire's latest inspection, since that's only the shop's word.
- The shop may record events late and in any order, but not more than five minutes ahead of the clock, and not a fitting from before its delivery.
- A running tire's hours go up to its truck's latest reading. The meter at a fitting or a removal counts as a reading.
- If a truck's meter is replaced, the shop goes on reporting the truck's total hours.
- The shop may delete a tire that has no fitting, inspection or failure, a reading that isn't part of a fitting, a fitting or an inspection of a tire that isn't retired, and a failure that nobody has answered. Of those, only a fitting leaves an entry.
- An amendment leaves causes and interim credits as they were, and the final credit takes up the difference. Until a tire is retired, the shop may delete even a fitting that an arbiter added.
- A replacement is a new fitting, with a new id. It has to have a removal, even if the fitting that it replaces was still running.
- A correction makes an entry only for a fitting whose own meters change. So correcting a truck's latest reading moves its running tires' hours with no entry, as deleting that reading does.
- No tire moves off a settled line, or onto one.
- A tire that was reported with no depth may move to a line that has depths, and waives nothing there. A line's depths can be set again once its last measured tire has moved away.
- A moved tire's shortfall makes room for interim credits on its new line, even if the old line has already credited it. The old line's final credit takes that back.
- A tire's earlier entries stay under the line that it was on when they were made. Its `serial` finds them all.
- An entry shows a running fitting's hours as they were when it was made.
- Names of suppliers and trucks, and order references, are unique. Serials and credit note references are unique for each supplier. Two names or references are the same if they differ only in case, in how their accents are encoded, or by invisible characters anywhere in them, which include a tab or a line break. Copies that an older build saved stay, and block another.
- A name, reference or description is saved with its accents composed (NFC), and without any invisible characters at its ends, which include control characters. It's a 400 if nothing else is left, if an end then has a space, a tab or a line break, or if there's a NUL inside it, which Postgres can't store.
- A token that's revoked or replaced is refused from then on, even on a request that's still arriving. A change that the database has already begun may finish.
