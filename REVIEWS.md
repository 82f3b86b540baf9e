# Reviews

## 2027-01-08, at d04596b
I found two bugs, both of which lose saved nests. Each needs more than one page of the nest memory to be misread as a driver starts. That's past what the log has to survive, but README.md and NOTES.md still make promises there, and these break them. I found none in starting over.

### Bugs
Both use the simulator for the receiver and the orbit memory, under open sky. The nest memory is a plain array, blank at first, whose reads can be made to return 64 bytes of `ff`, as hardware.stet allows. Each nest is at a place of its own.

**1. A press that isn't saved erases the whole log.**
- Input: Mark nests 1 to 5. Lose power, and have every read return `ff`, while writes still work. Start a driver, and press once. Then lose power, let reads work again, and start a driver.
- Right answer: Nests 1 to 5, and the next is 6. The press was answered `not_saved(fix, memory_failed)`, and NOTES.md says that "a change that the memory won't take changes nothing". No page was damaged: without that press, all five are listed.
- What it did: The log is empty for good, and the next nest is 1.

**2. A nest that was reported saved vanishes, though both of its pages are sound.**
- Input: Mark nests 1 to 3, and start a new night. Lose power, and start a driver while pages 6 and 7 return `ff` and take no writes. It lists 1 to 3, as README.md warns that it may. Press, and the answer is `marked(4, fix)`. Lose power, let pages 6 and 7 work again, and start a driver.
- Right answer: Nest 4 is listed, with that fix. "With two or more bad pages, the nests that can be read keep their numbers", and README.md only gives up a change whose own two pages are lost. Nest 4's were never bad, and no new night was started after it.
- What it did: The log is empty, and the next nest is also given the number 4.
- One bad startup does the same, with no write refused. Mark 1 to 3, start a new night, and mark 4 to 8. Lose power, and have every read return `ff` during `Driver.new` alone. Two presses are answered `marked(1, …)` and `marked(2, …)`. After another power loss the log has just 6, 7 and 8. Both new nests are gone, and so are 4 and 5.

### For the owner to decide
These are known gaps, or follow from the rules. I tried each, and each could hurt a volunteer.
- **Should downloaded data that soon goes stale be used?** The data sheet allows it, and nothing guards against it in the receiver's first 238 s. With the simulator's downloads changed to last 2 s, a cold press was marked `good` from expired data, with no warning.
- **Should there be a limit on starting over?** One every 2 s, as from a stuck button, gets no answer, and drained the whole reserve for 20 nests and 12 hours in 37 minutes.
- **Should a lost download report count?** With those reports lost, two hours of start overs had the receiver use expired data.
- **Should a start over give a silent receiver another 5 s?** The ticket has it given up on "as for a press made then". One at 4.9 s, just as the line recovered, got `no_answer` a quarter of a second later.
- **Should a nest's two copies be further apart?** They're usually neighbors. Zeroing pages 4 and 5 lost nest 3, and its number was given again with no warning.
- **Should a new night that was cut short be able to show up later?** With its one page misread, a driver listed three nests. After the next power loss, the log was empty.
- **Should last night's nests count against the plan?** If nobody starts a new night, 20 of them leave a plan for 20 with no nests reserved.
- **Is the drift from hours of starting over acceptable?** It outlasts that press. After 8 hours of it in the forest, the next ordinary nest's time was 29 s late. After 24 hours, the press timed out under open sky.

### What I tried without finding a bug
- 8,278 start overs into the open, 500 m away, at every eighth of a second of a press. They began under five covers, with no data, with fresh data, after a power loss and during a refresh, on fast, slow and true clocks. Each got one good fix at the new place, with a time within 1 s.
- A press at every third minute of a night, on fast and slow clocks. None was poor or failed, and they took about 5 s in the open and 12 s under palms at worst.
- 4,000 runs of 40 changes to the log, with power cuts in changes and startups, and one page that goes blank, sticks or returns to any of its earlier contents. No reported change was lost, and no number was given twice.
- The demo's night, and the tests of false times.

### What's called proved
In a scratch copy, `stet prove` passed with all five of these slips, so README.md now says that those jobs are only tested:
- Nests that were struck out still count against the plan, which shrinks the reserve.
- A press times out after 1 s.
- Latitude and longitude are swapped as a position is read.
- Startup blanks a page of the log.
- Refreshes have no rest between them.
