# Reviews

## 2027-01-09, of af27c4a

I read the code, and called the server under `stet run`. Times below are midnight UTC in 2025, and a tire costs 5,000,000 cents for 5,000 hours, unless it says otherwise.

### Bugs

**1. A valid correction is a 500 if it lowers the meter far enough under a tire that was rotated and is still running.**

- Input: the shop fits a tire to position 1 on January 1 at meter 10,000. On August 1 it moves to position 3 of the same truck, and stays there. The meter is 11,400, but is typed as 14,100 for both the removal and the new fitting. The arbiter sends `POST /trucks/:id/corrections` with `{"reason":"typo","readings":[{"at":"2025-08-01T00:00:00Z","meter":11400}]}`.
- Right answer: 200, with both fittings, two `corrected` entries, and 1,400 hours on the tire. README.md's grounds for refusing don't apply: the reading exists, the line is open, and the meter would run neither backward nor too fast. The same request succeeds if the tire wasn't refitted.
- What it did: 500, `{"error":"it failed"}`, each time. The log has "column hours doesn't match its field". The tire keeps 4,100 hours, and the truck's true readings and the tire's true removal are still refused.
- Correcting to 12,049 fails too, but 12,050 succeeds, and 11,400 then does. Correcting two meters from 41,000 and 42,000 to 14,000 and 15,000 fails in the same way.

**2. A Greek name can be taken twice in different cases.** This one is minor.

- Input: `POST /suppliers` or `POST /trucks` with the name `Άρης`, and then with `ΆΡΗΣ`, on a C.UTF-8 database as README.md advises.
- Right answer: 409 `name_taken` for the second, since NOTES.md says that names are unique whatever their case. `Camión` and `CAMIÓN` get that.
- What it did: 201 for both. So did `Straße` and `STRASSE`, as trucks.

### For the owner to decide

These follow the rules as they're written, but each could hurt someone. I tried them all.

1. **The mine can make a credit by moving a good tire away, and then make that final.** A line has a defect at 1,000 hours and a tire running at 9,000, so it's owed nothing. The shop moves the running tire to another line, and the buyer lowers the quantity to 1. An arbiter's move back is now a 409, and the buyer settles for 4,000,000. The supplier gets an entry, but has no step at which to object.
2. **A supplier can't dispute which line a tire is on.** The shop withdrew a report of wear at 5,000 hours, moved the tire to a line at 9,000,000 cents for 8,000 hours, and reported it again. The credit went from 0 to 3,375,000, and the supplier's dispute was refused as `same_cause`. It can only stay silent, or dispute something else.
3. **A report with no depth earns credit for unused tread, and an arbiter can't add one.** The shop moved a new tire to a line with no depths and reported wear. After an arbiter moved it back, it still earned 5,000,000, and a ruling with a depth was a 409. It's the same if the buyer sets the depths after the report.
4. **A mistyped depth on a line can't be mended once a measured failure is answered,** short of moving that tire away. With `worn_mm` typed as 2 for 20, a tire that was worn out at 3,000 hours earns 1,082,000 and not 2,000,000.
5. **One failure can be credited twice, and both spent.** After an interim credit of 4,000,000, an arbiter moved the tire, and its new line settled for 4,000,000 more. Settling the old line left the balance at -4,000,000, which is never paid in cash.
6. **Some wrong bookings can't be moved.** Two full lines can't swap tires, unless the buyer orders a third line to park one on. NOTES.md's two open questions are as it says: a move to another supplier is refused, and a disputed depth blocks a move even after a ruling has rejected it.
7. **The shop can lower a running tire's hours with no entry,** by deleting its truck's latest reading. That took the line in 1 from no provisional credit to 4,000,000.
8. **Settling one line can freeze a wrong meter for another supplier.** If a settled fitting ends at the mistyped reading where a rival's tire went on, the correction is a 409, and the truck's true readings are refused.
9. **Already decided, and still so:** an admin can issue itself a supplier's token and agree to a cause, 20 one-minute fittings earn 20 hours, and the shop's unanswered report of an accident to a long-lived tire raises the provisional credit.

### What else I tried, and found no bug in

- 30,000 random writes in 120 histories, with hours and credits checked against a separate model. The only failures were five more 500s like bug 1's.
- Strangers, revoked tokens, a rival supplier, repeats with an `Idempotency-Key`, and paging through tied times.
- Odd text and numbers, time zones, a leap second, nanoseconds, and the years 0 and 9999.
- Up to 100 callers at once, on fittings, readings, moves, credits and settlements.
- Killing the server during 200 moves, and retrying them all. Each tire moved once, with one entry.
- 50 lines of 1,000 tires, and 100 trucks with 26,000 readings each, loaded by SQL. Every list took under a second. But a reading took 150 ms and a correction of 50 times took 7 s, where NOTES.md gives 20 ms and 1 s for a truck of that size.

## 2027-01-09, second review, of 3e2e6a1

The code is as it was for the review above, so I looked where that didn't. Its two bugs are both still there. Times, prices and guarantees are as above.

### Bugs

**3. A credit note can be entered twice, if one copy has a control character at an end.** This one is minor.

- Input: on a line with a shortfall, the supplier sends `POST /lines/:id/credits` with `{"cents":1000,"reference":"CN-1"}`, and then with the reference `"CN-1\u001d"`. That's a separator which barcode scanners can send.
- Right answer: 409 `reference_taken`, or a 400. NOTES.md says that a reference is unique for its supplier, and is saved without any invisible characters at its ends. `"CN-1\u200b"` gets the 409.
- What it did: 201, with the character saved, so the note was credited twice. So did `"\u0002CN-1"` and `"CN-1\u007f"`. A reference of `"\u0001"` alone was accepted too.

### For the owner to decide

These follow the rules as they're written, but each could hurt someone. I tried them all, and they're numbered on from the nine above.

10. **A line can be settled halfway through an arbiter's repair.** To mend a fitting's date, the arbiter has to void it and add it again, since adding first is a 409 `tire_fitted`. I voided the 5,000-hour fitting of an agreed tire, on a line that was owed nothing. The buyer settled for 5,000,000, and adding the fitting back was a 409 `line_settled`, for good.
11. **The mine can keep, and spend, an interim credit that's no longer owed.** On a line of two with one tire undelivered, the supplier credited 4,000,000 for a reported defect, and the arbiter then ruled an accident. The line's credit was 0, but the buyer still spent all 4,000,000 on an order. Only settling takes it back. That's a 409 until the mine retires every tire or cancels the rest, and neither the supplier nor an arbiter can.
12. **A mistyped delivery date can cost hours that an arbiter can't restore.** A tire that came on January 1 was entered as June 1, so only its last 3,000 of 5,000 hours were on record. The supplier disputed the hours, but the arbiter's fitting from January was a 409 `not_delivered`. No route changes the date, and an answered tire can't be deleted, so the credit stays at 2,000,000, where 0 is right.
13. **An agreement ignores its body, and is final.** `POST /failures/:id/agreement` with `{"cause":"accident","reason":"rock cut"}` was a 200, and decided the shop's `defect`. The line then settled for 5,000,000. A route that takes a body refuses a field that it doesn't know.
14. **A reading one minute after an inspection is left out of its forecast.** A tire went on at meter 0, its truck read 500 on February 1, and it was inspected at 70 on May 1, with depths of 100 and 20. If the truck reads 2,000 at that same time, the forecast is 5,333 hours and no credit. If it's a minute later, the forecast is 2,000 hours and 3,000,000. Nothing says that the reading it used was three months old.
15. **The shop has two more ways to leave no entry.** It backdated a removal, which took a tire from the 5,000 hours that its supplier had seen to 1,000, though those can be disputed. And it deleted an unfitted tire, and delivered its serial against a line at 9,000,000 cents for 8,000 hours, which gets around rule 13.
16. **A filter that a list doesn't have is ignored.** `/failures?line_id=999`, `/tires?supplier_id=999` and `/balances?supplier_id=999` each gave the caller's whole list, which could be taken for that line's or supplier's.
17. **A new supplier's lines can be slow for it to read, in a large database.** With 590,000 inspections loaded by SQL, I gave a new supplier lines of 1,000 tires through the API, with ten inspections a tire. Its `GET /lines` took 0.8 s for one line and 12 s for four, while the buyer's took 0.06 s. It stayed so until I ran `analyze`, and then took 0.1 s. With 50 such lines just loaded by SQL, it was a 504. Few mines would have that many.

### What else I tried, and found no bug in

- Upgrading databases that were filled by three older builds (3447717, e2a72bf and d306b1d), with two new copies starting at once. Every figure was the same, old `Idempotency-Key`s still replayed, and the old tires could be moved.
- 51,600 random calls from 12 callers at once on the same six tires, with depths, inspections, moves, credits and settlements mixed. The hours, credits, balances and chains of moves all added up afterward. Two calls got a 503, and none a 500.
- 13,800 more while the database's connections were being cut, each retried under its key. No credit, order or move was lost or doubled.
- Three years of a fleet of 100 trucks with hourly readings, rotations and weekly inspections. Every list took under 0.1 s. Readings, removals and fittings for all 100 trucks at once were all accepted, the slowest in 10 s.
- Holding off an arbiter's correction with a stream of readings or one-cent credits, and a move or an order with the credits.
- Unknown, repeated and null fields, bad cursors and ids, corrections at fractions of a second, and repeating a write whose rows had since been moved or deleted.
