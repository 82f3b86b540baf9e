# Notes

## Rules that must always hold
1. A nest is never given a position that was measured before its button press, or for a retake, before that began, or before either was last started over.
2. Expired or damaged orbit data is never loaded into the receiver, and what's loaded lasts until the receiver is turned off. Keeping expired data out of the receiver outranks staying on.
3. Neither a refresh nor a retake spends the reserve.
4. The receiver is never left on: every press and retake gets just one answer, no later than the first poll that's 75 s after it was made or last started over, and the power is off unless one of those or a refresh needs it.
5. Nothing that the receiver sends, or that either memory holds, can crash or hang the handheld.
6. A nest that was reported saved is never lost or altered by a power loss at any moment, even with one bad page. Only a retake, striking it out or a new night changes it.
7. A nest's number is never given twice, even with one bad page.
8. A nest memory that can't be read at all from startup on, or is misread during startup alone, never costs a saved nest or has a number given twice.
9. A refused change never takes effect once the driver has been polled with the memory working again.
10. Sound, fresh orbit data serves every press that begins once it can be read again.

## Other rules
### The log
- Every fix from a press is a nest, even a poor one, and is saved before it's answered. Failed presses save nothing.
- Numbers count from 1, and carry on from night to night. A fix that isn't saved uses no number.
- A nest keeps its whole fix, and the satellites' time of its press if the driver knows the time when it answers.
- A night holds 100 nests, counting those struck out. Beyond that, or if the memory won't take it, the answer gives the fix and says why it isn't saved.
- A retake measures as a press does. Its fix is too far if it's over 30 m plus both errors from the old one, measured as scatter is. Otherwise it replaces the old fix if it has a higher quality, or the same quality and a smaller error, and the memory takes it. The nest keeps its number and time.
- A retake, a striking out or a new night is refused while a press or retake awaits its answer. Otherwise a number that isn't in the log is refused, and then a retake whose 76 s don't fit above the reserve.
- A change that only one page will take is saved, unless the driver can't trust what it has read, as README.md describes. Changes only use the first 208 pages.
- A change that the memory won't take changes nothing. One that a power loss cuts short is wholly made or not made at all, and so is a refused one if the power goes before rule 9's poll. The driver asks for no extra poll for that.
- A nest that startup missed can't be retaken or struck out until it's listed. A retake of one that turns out to have been removed is answered as not saved.
- A memory that holds no log is an empty log. With more than one bad page, the nests that can be read keep their numbers, and a damaged record is never shown.

### Starting over
- A press or retake can be started over any number of times until it's answered, even if its 75 s are up. With none waiting, that's refused and changes nothing.
- It then counts as made at that moment, in every rule here. The tries that were dropped get no answer, save nothing and use no number.
- The receiver stays on, with its satellites and downloads, unless it has been on for 238 s and some of its orbit data won't last another second. So the 5 s that a silent receiver is given don't begin again, just as for a press that joins a refresh.
- The restart counts all data that was loaded or downloaded since the receiver was turned on, even if it has been replaced. The press keeps its positions and its deadline, but a download that's under way begins again.
- A retake is still of the same nest, and isn't checked again for 76 s of charge.

### The reserve
- It covers the plan's count less the nests in the log, never below none, and staying on until dawn. The driver never changes the plan.
- A press is never refused or cut short for lack of charge, so presses can spend the reserve, even those that fail. One that's started over can spend more than its nest's 76 s.
- A running refresh or retake that no longer fits above the reserve stops at the next poll. The retake is judged on the positions that it has, or fails with `out_of_charge` if it has none.

### Searches, time and refreshes
- A press starts warm if four satellites have usable orbit data, and widens to a full search after 6 s.
- A full search is abandoned once it has run for 15 s since the press, and has had fewer than four useful satellites for the last 5 s. One is useful if it's strong enough to download from, or if it's heard and has orbit data in the receiver or the memory. Saved data counts until the time shows that it can't be loaded.
- A receiver that hasn't reported a running search for 5 s is given up on.
- A fix is good if its error is at most 3 m, and fair up to 10 m. Beyond that, or with fewer than three positions, it's poor.
- Averaging stops as soon as the fix is good, or at ten positions. A search that's given up on still returns a fix if it got any position.
- A fix's error is the larger of what the receiver expects and how far its positions scatter.
- A position that's measured over 75 s after the press isn't used, since the volunteer may have walked on.
- Orbit data is only usable while it has over four minutes left, and no more than four hours.
- Orbit data that gave a bad read counts as missing, also for refreshes, until a poll of a press or retake reads it or it's downloaded again.
- No clock is trusted after a power loss. Saved orbit data is loaded only once a satellite has given the time.
- A time from the receiver is ignored if it's behind a trusted one by more than a second and 0.1% of the uptime between them. The first time after startup is trusted, and so is whichever is further behind of any two in a row that weren't ignored. After the first, a single time that's ahead only counts until the next true one.
- Nothing checks the first time after startup. If it's too early, expired data can be loaded until two true ones come in a row, and the receiver keeps that data until it's turned off or restarted. If it's hours too late, or two in a row are, saved data looks expired and each press needs a full search, until there's a new driver.
- A refresh is due at startup, and 18 minutes before fewer than six satellites would have usable data. None begins if the data will last until dawn, or after dawn.
- A refresh only begins if its longest run fits above the reserve. If it doesn't, the driver looks again every five minutes, with the receiver off.
- A refresh can't tell a download that the line has lost from a slow one, and waits for it until its 60 s are up.
- Refreshes that fall short are retried after 5, 10 and then every 20 minutes. A failed press puts the next off for at least five. If the last try found nothing to download, a press under open sky ends the wait.
- The waits begin again from 5 minutes, and one that's running is cut to that, once a refresh, press or retake leaves the data so fresh that no refresh is due. For a press or retake, it isn't enough that dawn has passed.
