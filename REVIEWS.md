# Reviews

## 2027-01-09, of af27c4a

I read the code, and called the server under `stet run`. Times below are midnight UTC in 2025, and a tire costs 5,000,000 cents for 5,000 hours, unless it says otherwise.

### Bugs

**1. A valid correction is a 500 if it lowers the meter far enough under a tire that was rotated and is still running.**

- Input: the shop fits a tire to position 1 on January 1 at meter 10,000. On August 1 it moves to position 3 of the same truck, and stays there. The meter is 11,400, but is typed as 14,100 for both the removal and the new fitting. The arbiter sends `POST /trucks/:id/corrections` with `{"reason":"typo","readings":[{"at":"2025-08-01T00:00:00Z","meter":11400}]}`.
- Right answer: 200, with both fittings, two `corrected` entries, and 1,400 hours on the tire. README.md's grounds for refusing don't apply: the reading exists, the line is open, and the meter would run neither backward nor too fast. The same request succeeds if the tire wasn't refitted.
- What it did: 500, `{"error":"it failed"}`, each time. The log has "column hours doesn't match its field". The tire keeps 4,100 hours, and the truck's true readings and the tire's true removal are still refused.
- Correcting to 12,049 fails too, but 12,050 succeeds, and 11,400 then does. Correcting two meters from 41,000 and 42,000 to 14,000 and 15,000 fails in the same way.

**2. A Greek name can be taken twice in different cases.** This one is minor.

- Input: `POST /suppliers` or `POST /trucks` with the name `Άρης`, and then with `ΆΡΗΣ`, on a C.UTF-8 database as README.md advises.
- Right answer: 409 `name_taken` for the second, since NOTES.md says that names are unique whatever their case. `Camión` and `CAMIÓN` get that.
- What it did: 201 for both. So did `Straße` and `STRASSE`, as trucks.

### For the owner to decide

These follow the rules as they're written, but each could hurt someone. I tried them all.

1. **The mine can make a credit by moving a good tire away, and then make that final.** A line has a defect at 1,000 hours and a tire running at 9,000, so it's owed nothing. The shop moves the running tire to another line, and the buyer lowers the quantity to 1. An arbiter's move back is now a 409, and the buyer settles for 4,000,000. The supplier gets an entry, but has no step at which to object.
2. **A supplier can't dispute which line a tire is on.** The shop withdrew a report of wear at 5,000 hours, moved the tire to a line at 9,000,000 cents for 8,000 hours, and reported it again. The credit went from 0 to 3,375,000, and the supplier's dispute was refused as `same_cause`. It can only stay silent, or dispute something else.
3. **A report with no depth earns credit for unused tread, and an arbiter can't add one.** The shop moved a new tire to a line with no depths and reported wear. After an arbiter moved it back, it still earned 5,000,000, and a ruling with a depth was a 409. It's the same if the buyer sets the depths after the report.
4. **A mistyped depth on a line can't be mended once a measured failure is answered,** short of moving that tire away. With `worn_mm` typed as 2 for 20, a tire that was worn out at 3,000 hours earns 1,082,000 and not 2,000,000.
5. **One failure can be credited twice, and both spent.** After an interim credit of 4,000,000, an arbiter moved the tire, and its new line settled for 4,000,000 more. Settling the old line left the balance at -4,000,000, which is never paid in cash.
6. **Some wrong bookings can't be moved.** Two full lines can't swap tires, unless the buyer orders a third line to park one on. NOTES.md's two open questions are as it says: a move to another supplier is refused, and a disputed depth blocks a move even after a ruling has rejected it.
7. **The shop can lower a running tire's hours with no entry,** by deleting its truck's latest reading. That took the line in 1 from no provisional credit to 4,000,000.
8. **Settling one line can freeze a wrong meter for another supplier.** If a settled fitting ends at the mistyped reading where a rival's tire went on, the correction is a 409, and the truck's true readings are refused.
9. **Already decided, and still so:** an admin can issue itself a supplier's token and agree to a cause, 20 one-minute fittings earn 20 hours, and the shop's unanswered report of an accident to a long-lived tire raises the provisional credit.

### What else I tried, and found no bug in

- 30,000 random writes in 120 histories, with hours and credits checked against a separate model. The only failures were five more 500s like bug 1's.
- Strangers, revoked tokens, a rival supplier, repeats with an `Idempotency-Key`, and paging through tied times.
- Odd text and numbers, time zones, a leap second, nanoseconds, and the years 0 and 9999.
- Up to 100 callers at once, on fittings, readings, moves, credits and settlements.
- Killing the server during 200 moves, and retrying them all. Each tire moved once, with one entry.
- 50 lines of 1,000 tires, and 100 trucks with 26,000 readings each, loaded by SQL. Every list took under a second. But a reading took 150 ms and a correction of 50 times took 7 s, where NOTES.md gives 20 ms and 1 s for a truck of that size.
