# Notes
README.md explains the words that are used here.

## Rules that must always hold
1. A nest is never given a position that was measured before its press or retake began, or was last started over.
2. Expired or damaged orbit data is never loaded into the receiver, and what's loaded lasts until the receiver is turned off. Keeping expired data out of the receiver outranks staying on.
3. Neither a refresh nor a retake spends the reserve.
4. The receiver is never left on: every press and retake gets just one answer, no later than the first poll that's 75 s after it was made or last started over, and the power is off unless one of those or a refresh needs it.
5. Nothing that the receiver sends, or that either memory holds, can crash or hang the handheld.
6. A nest that was reported saved is never lost, and its number is never given again. Only a retake, striking it out or a new night changes it. That holds through a power loss at any moment, even with one bad page. It also holds if the nest memory can't be read at all from startup on, or is misread during startup alone.
7. A refused change never takes effect once the driver has been polled with the memory working again.
8. Sound, fresh orbit data serves every press that begins once it can be read again.

## Other rules
These are the ones that neither SPEC.md nor README.md gives.

### The log
- A retake or a striking out that has several reasons to fail gives the first of these: a press or retake is waiting, the nest isn't in the log, or the retake doesn't fit above the reserve.
- A nest that startup missed can't be retaken or struck out until it's listed. A retake of one that turns out to have been removed is answered as not saved.
- A memory that holds no log is an empty log.

### Presses and retakes
- A press starts warm if four satellites have usable orbit data, and widens to a full search after 6 s.
- A full search is abandoned once it has run for 15 s since the press, and has had fewer than four useful satellites for the last 5 s. One is useful if it's strong enough to download from, or if it's heard and has orbit data in the receiver or the memory. Saved data counts until the time shows that it can't be loaded.
- A receiver that hasn't reported a running search for 5 s is given up on. Those 5 s don't begin again at a start over, or at a press that joins a refresh.
- Averaging stops as soon as the fix is good. A search that's given up on still returns a fix if it got any position.
- A fix's error is the larger of what the receiver expects and how far its positions scatter. Scatter is measured in the same way as the distance between a retake's two fixes.
- A position that's measured over 75 s after the press isn't used, since the volunteer may have walked on.
- A press or retake can be started over until it's answered, even if its 75 s are up. A retake then needn't have 76 s of charge to spare.

### Orbit data and the time
- Orbit data is only usable while it has over four minutes left, and no more than four hours. After a power loss, none is loaded until a satellite has given the time.
- Orbit data that gave a bad read counts as missing, also for refreshes, until a poll of a press or retake reads it or it's downloaded again.
- The restart that drops expiring data counts all that was loaded or downloaded since the receiver was turned on, even if it has been replaced. A download that's under way then begins again.
- A time from the receiver is ignored if it's behind a trusted one by more than a second and 0.1% of the uptime between them. The first time after startup is trusted, and so is whichever is further behind of any two in a row that weren't ignored. After the first, a single time that's ahead only counts until the next true one.

### Refreshes
- A refresh is due at startup, and 18 minutes before fewer than six satellites would have usable data. None begins if the data will last until dawn, or after dawn.
- A refresh only begins if its longest run fits above the reserve. If it doesn't, the driver looks again every five minutes, with the receiver off.
- A refresh can't tell a download that the line has lost from a slow one, and waits for it until its 60 s are up.
- Refreshes that fall short are retried after 5, 10 and then every 20 minutes. A failed press puts the next off for at least five. If the last try found nothing to download, a press under open sky ends the wait.
- The waits begin again from 5 minutes, and one that's running is cut to that, once a refresh, press or retake leaves the data so fresh that no refresh is due. For a press or retake, it isn't enough that dawn has passed.
