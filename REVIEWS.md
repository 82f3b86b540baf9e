# Reviews

## 2027-01-08, at d04596b
I found two bugs, both of which lose saved nests. Each needs more than one page of the nest memory to be misread as a driver starts. That's past what the log has to survive, but README.md and NOTES.md still make promises there, and these break them. I found none in starting over.

### Bugs
Both use the simulator for the receiver and the orbit memory, under open sky. The nest memory is a plain array, blank at first, whose reads can be made to return 64 bytes of `ff`, as hardware.stet allows. Each nest is at a place of its own.

**1. A press that isn't saved erases the whole log.**
- Input: Mark nests 1 to 5. Lose power, and have every read return `ff`, while writes still work. Start a driver, and press once. Then lose power, let reads work again, and start a driver.
- Right answer: Nests 1 to 5, and the next is 6. The press was answered `not_saved(fix, memory_failed)`, and NOTES.md says that "a change that the memory won't take changes nothing". No page was damaged: without that press, all five are listed.
- What it did: The log is empty for good, and the next nest is 1.

**2. A nest that was reported saved vanishes, though both of its pages are sound.**
- Input: Mark nests 1 to 3, and start a new night. Lose power, and start a driver while pages 6 and 7 return `ff` and take no writes. It lists 1 to 3, as README.md warns that it may. Press, and the answer is `marked(4, fix)`. Lose power, let pages 6 and 7 work again, and start a driver.
- Right answer: Nest 4 is listed, with that fix. "With two or more bad pages, the nests that can be read keep their numbers", and README.md only gives up a change whose own two pages are lost. Nest 4's were never bad, and no new night was started after it.
- What it did: The log is empty, and the next nest is also given the number 4.
- One bad startup does the same, with no write refused. Mark 1 to 3, start a new night, and mark 4 to 8. Lose power, and have every read return `ff` during `Driver.new` alone. Two presses are answered `marked(1, …)` and `marked(2, …)`. After another power loss the log has just 6, 7 and 8. Both new nests are gone, and so are 4 and 5.

### For the owner to decide
These are known gaps, or follow from the rules. I tried each, and each could hurt a volunteer.
- **Should downloaded data that soon goes stale be used?** The data sheet allows it, and nothing guards against it in the receiver's first 238 s. With the simulator's downloads changed to last 2 s, a cold press was marked `good` from expired data, with no warning.
- **Should there be a limit on starting over?** One every 2 s, as from a stuck button, gets no answer, and drained the whole reserve for 20 nests and 12 hours in 37 minutes.
- **Should a lost download report count?** With those reports lost, two hours of start overs had the receiver use expired data.
- **Should a start over give a silent receiver another 5 s?** The ticket has it given up on "as for a press made then". One at 4.9 s, just as the line recovered, got `no_answer` a quarter of a second later.
- **Should a nest's two copies be further apart?** They're usually neighbors. Zeroing pages 4 and 5 lost nest 3, and its number was given again with no warning.
- **Should a new night that was cut short be able to show up later?** With its one page misread, a driver listed three nests. After the next power loss, the log was empty.
- **Should last night's nests count against the plan?** If nobody starts a new night, 20 of them leave a plan for 20 with no nests reserved.
- **Is the drift from hours of starting over acceptable?** It outlasts that press. After 8 hours of it in the forest, the next ordinary nest's time was 29 s late. After 24 hours, the press timed out under open sky.

### What I tried without finding a bug
- 8,278 start overs into the open, 500 m away, at every eighth of a second of a press. They began under five covers, with no data, with fresh data, after a power loss and during a refresh, on fast, slow and true clocks. Each got one good fix at the new place, with a time within 1 s.
- A press at every third minute of a night, on fast and slow clocks. None was poor or failed, and they took about 5 s in the open and 12 s under palms at worst.
- 4,000 runs of 40 changes to the log, with power cuts in changes and startups, and one page that goes blank, sticks or returns to any of its earlier contents. No reported change was lost, and no number was given twice.
- The demo's night, and the tests of false times.

### What's called proved
In a scratch copy, `stet prove` passed with all five of these slips, so README.md now says that those jobs are only tested:
- Nests that were struck out still count against the plan, which shrinks the reserve.
- A press times out after 1 s.
- Latitude and longitude are swapped as a position is read.
- Startup blanks a page of the log.
- Refreshes have no rest between them.

## 2027-01-08, a second review, at fe1c207
This one looks where the first didn't: at memories that fail while a driver runs, the orbit memory, the timing of refreshes, averaging and retakes. I found four more bugs. The first two need a memory fault that hardware.stet allows, and the other two need no fault. The code hasn't changed, so the two above are still open.

### Bugs
All use the simulator, polled on time, with an ample battery. For the first two, the memory in question is a plain array that can be made to fail.

**1. A change that's refused is made anyway at the next startup, and can empty the log.**
- Input: Mark nests 1 to 3. Have the nest memory come loose just after its next write, so that reads return `ff` and writes are lost. Start a new night, which fails with "the memory won't take it". Let the memory work again. An hour later the driver still lists 1 to 3. Lose power, and start a driver, with every page read correctly.
- Right answer: Nests 1 to 3, or else an answer that didn't promise them. README.md says that such calls "fail and change nothing", and NOTES.md agrees. No power loss cut the change short, and no page was damaged.
- What it did: The log is empty.
- The other changes do the same. A striking out of 2 that failed removed it, a retake that was `not_saved` replaced the fix, and a press that was `not_saved` became nest 4.

**2. One bad reading of the orbit memory has presses under palms fail for as long as the volunteer stays there.**
- Input: With dawn at 12 h, let the first refresh finish in the open. At 2 minutes, walk under palms and press. Have the orbit memory's reads return `ff` during that press's first poll alone. Press again at 10 and at 60 minutes.
- Right answer: Fair fixes, at least for the later two. The data is whole, fresh and readable, and NOTES.md says that "saved data counts until the time shows that it can't be loaded". Without that one poll's bad reads, each press is marked in 12 s.
- What it did: All three got `no_sky`. After a power loss, a press in the same place was marked from that same data.
- Bad reads during `Driver.new` alone do the same. A press in the open an hour later then took 39 s, and not 5 s.

**3. A refresh's first retry can come after 20 minutes and not 5, which is after the data has run low.**
- Input: With dawn at 12 h, start in the forest, where two refreshes fail. At 10 minutes, step into the open and press, which downloads all ten satellites. The next refresh is due at 90.5 minutes. Be under palms from 90 to 91 minutes, so that it falls short, and then in the open again.
- Right answer: A retry 5 minutes later. NOTES.md has "after 5, 10 and then every 20 minutes", and this is the first failure since the data was made fresh 80 minutes before. If a refresh fetched that data and not a press, the retry does come at 95.7 minutes.
- What it did: It put the retry at 110.7 minutes. A press at 110 minutes, with satellites 0 and 31 hidden, took 45 s and not 5 s.

**4. Starting over restarts the receiver for data that it no longer holds.** This one is minor.
- Input: With no refreshes, mark a nest 118 minutes after dusk. At 235 minutes press in the open, and start over every 2 s. The five satellites that are loaded expire at 240 minutes, but within a minute the receiver has downloaded newer data for each.
- Right answer: The receiver stays on at 240 minutes, since none of its data expires before 247.5. NOTES.md only allows a restart if "some of its orbit data won't last another second".
- What it did: It was turned off and on a second before 240 minutes.

### For the owner to decide
These are known gaps, or follow from the rules. I tried each, and each could hurt a volunteer.
- **Should a change that only one page took get its second copy before the next startup?** The memory lost its writes for a moment after nest 1's first copy. It then worked for four hours and four more nests. One page decayed, and after a power loss nest 1 was gone.
- **Should README.md say to stand still until the answer?** Pressing with no orbit data and walking on at 1.2 m/s saved a `good` fix, with an error of 1.7 m, that was 44 m from the nest.
- **Should a false time be saved with a nest?** With only the first time after startup an hour late, a nest six hours on was still dated an hour late. NOTES.md doesn't name that cost. A later status that was five hours ahead, just as a press was answered, misdated that nest too.
- **Should the first time after startup be checked?** One that was five hours early had ten expired orbits loaded. After one that was five hours late, a press under palms still got `no_sky` six hours on.
- **Should one position replace ten?** A retake 40 m away that lost the sky after one position replaced a poor fix from ten, since its error was smaller.
- **Should a wild position be averaged in?** One that was 1 km out put a nest 100 m off, as a poor fix with an error of 300 m. That error then let a retake 400 m from the nest replace it.
- **Should a refresh sit out a brief fade?** One second under palms, 15.5 s into the night's first refresh, ended it with nothing for five minutes, though its 60 s had room for a new download.
- **Should a new night start the retries again from five minutes?** After a night that ended in the forest, one failed refresh at the next dusk left 20 minutes with no data, in which a press under palms got `no_sky`.
- **Should failed presses have a limit?** 147 in the forest, one after another, drained the whole reserve for 20 nests and 12 hours.

### What I tried without finding a bug
- A season of 120 nights on one driver, with 100 nests a night, on fast, slow and true clocks. Each of the 36,000 had the right number, a good fix at its place in about 5 s, and a time within 1 s. Each night's 101st wasn't saved, and a new driver listed the same log.
- 120,000 changes to the log, with power cuts in changes and startups that tear a page in five ways, four of which the simulator lacks. After each, a page chosen afresh was zeroed or overwritten with another. Each change was wholly made or not at all, and nothing was lost.
- 100,000 averages against a floating-point model, with errors from 1 cm to 655 m, and nests at 0°, on both sides of 180°, in the south and by the pole.
- A caller in another project, with each kind of refusal, the least and greatest nest numbers, and the largest plan.
- 840 nights of refreshes, from 120 starting times on seven clocks, and saved data that lasts up to four hours. No refresh was cut short. A press in the middle of one added at most 18 s of powered time, in nine tries.
