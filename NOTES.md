# Notes

## Open questions
- **Does the reserve also cover staying on until dawn?** The spec reserves charge for nests, and says that the handheld must last until dawn. Charge for a nest is no use if idling has drained it, so the reserve covers both.
- **Can a clock be trusted after a power loss?** We assume not, since one that was reset would make expired orbit data look fresh. Saved data is restored only once a satellite has given the time, which costs a few seconds after each power loss.
- **Who remembers the nests?** We assume that the importing program does. The driver saves only orbit data, so after a power loss the program tells it how many nests are still expected.

## Rules that must always hold
1. A nest is never given a position that was measured before its button press.
2. Expired or damaged orbit data is never loaded into the receiver.
3. Background refreshes stop before they would spend the charge reserved for the requested number of nests.
4. The receiver is never left on: every press is answered in a bounded time, and the power is off unless a nest or a refresh needs it.
5. Nothing that the receiver sends, or that the memory holds, can crash or hang the handheld.
