# Notes

## Open questions
- **Does the reserve also cover staying on until dawn?** The spec reserves charge for nests, and says that the handheld must last until dawn. Charge for a nest is no use if idling has drained it, so the reserve covers both.
- **Can a clock be trusted after a power loss?** We assume not, since one that was reset would make expired orbit data look fresh. Saved data is restored only once a satellite has given the time, which costs a few seconds after each power loss.
- **What if the receiver gives a false time?** RECEIVER.md allows none, but when two times disagree we take the later, which can't revive expired data. The first time after startup has nothing to be checked against. If it's too early, expired data can be loaded until two true ones come in a row, and the receiver keeps that data until it's turned off. If it's hours too late, or two in a row are, saved data looks expired and each press needs a full search, until there's a new driver.
- **Who remembers the nests?** We assume that the importing program does. The driver saves only orbit data, so after a power loss the program tells it how many nests are still expected.
- **May a press spend the reserve?** We assume so, since the spec only holds back refreshes. A press is never refused for lack of charge, so failed presses eat into other nests' shares: in the forest, 26 of them use up the charge for five nests. The alternative is to refuse a press, or cut it short, once only the other nests' charge is left.
- **Should a refresh stop waiting for a download that the line has lost?** The receiver sends each one only once, but the driver can't tell a lost one from a slow one, so the refresh runs for 60 s and not 36 s. With one byte in 500 damaged, a night's refreshes take about 515 s, against 295 s on a clean line. The alternative is to time each satellite's signal, and stop once every download is overdue.
- **Is a poor fix a nest?** We count every fix as one. A program that lets volunteers retake a fix should add one back to `driver.plan.nests`.

## Rules that must always hold
1. A nest is never given a position that was measured before its button press.
2. Expired or damaged orbit data is never loaded into the receiver, and what's loaded lasts until the receiver is turned off.
3. Background refreshes stop before they would spend the charge reserved for the requested number of nests.
4. The receiver is never left on: every press is answered in a bounded time, and the power is off unless a nest or a refresh needs it.
5. Nothing that the receiver sends, or that the memory holds, can crash or hang the handheld.

## Other rules
- A press starts warm if four satellites have usable orbit data, and widens to a full search after 6 s.
- A full search is abandoned once it has run for 15 s since the press, and has had fewer than four useful satellites for the last 5 s. One is useful if it's strong enough to download from, or if it's heard and has orbit data in the receiver or the memory. Saved data counts until the time shows that it can't be loaded.
- A receiver that hasn't reported a running search for 5 s is given up on.
- A fix is good if its error is at most 3 m, and fair up to 10 m. Beyond that, or with fewer than three positions, it's poor.
- Averaging stops as soon as the fix is good, or at ten positions. A search that's given up on still returns a fix if it got any position.
- A fix's error is the larger of what the receiver expects and how far its positions scatter.
- A position that's measured over 75 s after the press isn't used, since the volunteer may have walked on.
- Orbit data is only usable while it has over four minutes left, and no more than four hours.
- A time from the receiver is ignored if it's behind a trusted one by more than a second and 0.1% of the uptime between them. The first time after startup is trusted, and so is whichever is further behind of any two in a row that weren't ignored. After the first, a single time that's ahead only counts until the next true one.
- A refresh is due at startup, and 18 minutes before fewer than six satellites would have usable data. None begins if the data will last until dawn, or after dawn.
- A refresh only begins if its longest run fits above the reserve. If it doesn't, the driver looks again every five minutes, with the receiver off.
- Refreshes that fall short are retried after 5, 10 and then every 20 minutes. A failed press puts the next off for at least five. If the last try found nothing to download, a press under open sky ends the wait.
