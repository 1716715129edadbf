# Notes

## Open questions about the spec
Each has the answer that the service uses until the owner gives another.

- **May one supplier read a reason that was written about another's tire?** Yes. A correction has one reason, which goes into the entry of every fitting that it changes, whoever's tire that is. So an arbiter should keep serials, prices and suppliers' names out of it. The alternative is to hide the reason from suppliers when a correction touches more than one.

## Rules that must always hold
1. A tire earns hours only while it's fitted to a working truck, and never earns the same hour twice. After any amendment too, it has only hours that its truck's readings allow.
2. A tire that's lost to an accident leaves both the promised and the achieved hours. Every other tire counts, and long lives offset early failures.
3. Neither the mine nor the supplier can decide a failure's cause in its own favor, and a decided cause never changes.
4. A line settles only when every tire is delivered and retired and every cause is decided. It settles once, and never changes afterward.
5. A settled line's interim and final credits add up to exactly what its shortfall is worth, which is never more than its counted tires cost.
6. No credit is spent twice, or with another supplier.
7. A supplier never sees or changes another supplier's orders, prices, tires or credits.
8. No fitting is taken away, or has a meter rewritten, without an entry that its own supplier can read and no other supplier can. An entry never changes, and stays even if its tire is deleted.
9. Once its failure is answered, only an arbiter can change a tire's hours, and nobody can once its line has settled.

## Rules that the owner has decided
- **A shortfall's worth.** Each missing hour is credited at the price that was paid for it: unit price × shortfall hours ÷ guaranteed hours. That's rounded once for the whole line, to the nearest cent, with a half going to the mine. Extra hours offset early failures on the same line only, and the mine never pays for them.
- **Closing a line.** It stays open until every tire is retired, even once its hours are delivered, since a later accident can still take hours out of the total.
- **A working truck** is one whose hour meter is advancing. A tire earns what the meter gains between its fitting and its removal, in whole hours. A meter may tick over during the shortest fitting, so each fitting can earn up to an hour more, or less, than its truck worked. Those add up, so 20 one-minute fittings can earn 20 hours.
- **A dispute** is decided by an arbiter, which is a role of its own, unless the supplier gives in first. An arbiter may also decide a report that the supplier hasn't answered, or silence could hold up a credit forever.
- **An accident** excludes a tire even after it has passed its guarantee. Its extra hours then stop offsetting other tires, which can raise the credit.
- **A provisional shortfall** is the shortfall if every tire that isn't retired goes on to reach its guarantee, or keeps the hours that it has beyond that. An undecided failure goes by the shop's report.
- **If interim credits were too much,** the final credit is negative. If the mine has already spent the difference, its balance with that supplier is below zero until later credits make it up. There are no cash payments either way.
- **A later purchase** is an order from the same supplier that's placed after the credit was issued. Credit is used as the order is placed.
- **A supplier may learn two things of the others.** Ids count up across all suppliers, so it can tell from the gaps that others have orders, and how many lines, tires, fittings, amendments, failures and credits. And another's fitting or removal on the same truck is a reading like any other, so it sees its own running tire's hours go up then, though not why.
- **Both sides trust the admins.** An admin can issue a token for any account but the first, including a supplier's or an arbiter's, and so can decide a cause or amend hours.
- **A caller's use isn't limited.** A supplier can issue one-cent credits up to its shortfall, about 100 a second, and none is ever deleted. Each reading is compared with all of its truck's others, which takes 20 ms at 27,000 readings and 200 ms at 500,000, so hourly readings suit it and one a minute doesn't. A correction does that for each of its times, so the largest takes about 1 s and 7 s.

## Other rules
- Money is whole cents in one currency.
- An order has up to 50 lines. A line has up to 1,000 tires, at up to 100,000,000,000 cents and 100,000 hours each. A meter reads up to 1,000,000, and a truck has up to 32 positions.
- An order is open until all of its lines are settled. A line with no shortfall, or no tires left on order, still has to be settled.
- A line's price and guarantee never change. To mend a mistake, lower its quantity to 0 and order again. Credit that the order no longer needs goes back to the balance.
- Every retirement needs a decided cause, even wearing out. A tire may be retired without ever having been fitted, with no hours.
- A dispute has to differ from the record in its cause or its hours. The supplier's figure enters no total and never changes, and neither agreeing nor ruling alters the hours.
- The shop may record events late and in any order, but not more than five minutes ahead of the clock, and not a fitting from before its delivery.
- A running tire's hours go up to its truck's latest reading. The meter at a fitting or a removal counts as a reading.
- If a truck's meter is replaced, the shop goes on reporting the truck's total hours.
- The shop may delete a tire that has no fitting or failure, a reading that isn't part of a fitting, a fitting of a tire that isn't retired, and a failure that nobody has answered. Of those, only a fitting leaves an entry.
- An amendment leaves causes and interim credits as they were, and the final credit takes up the difference. Until a tire is retired, the shop may delete even a fitting that an arbiter added.
- A correction makes an entry only for a fitting whose own meters change. So correcting a truck's latest reading moves its running tires' hours with no entry, as deleting that reading does.
- An entry shows a running fitting's hours as they were when it was made.
- Names of suppliers and trucks, and order references, are unique whatever their case. Serials and credit note references are unique for each supplier.
- A name, reference or description is saved with its accents composed (NFC), and without any invisible characters at its ends.
- A token that's revoked or replaced is refused from then on, even on a request that's still arriving. A change that the database has already begun may finish.
