# Notes

## Open questions
SPEC.md is a short brief. These are the readings that the owner is likeliest to want changed.

- **Should a village survive a restart?** The brief doesn't say, so nothing is saved. A village's
  language comes from its name and the server's seed, so that does survive, but its limbs are dealt
  afresh.
- **What stops a visitor from just swapping the fins back?** Any exchange can be undone by another,
  so a request would cost nothing. Exchanges are therefore rationed by a tide that the village
  shares.
- **Is the meaning in what's given, or in what comes back too?** Only in what the speaker gives.
  Otherwise nobody could say a thing without first finding a listener with the right limbs.

## Rules that must always hold
1. An exchange happens whole or not at all.
2. No limb is ever created or lost.
3. The same exchange always means the same thing within a village.
4. What a creature can do depends only on the limbs it has now.
5. No other visitor gets my limbs unless I agreed to that very exchange.
6. A chore is paid for once, and only when it was really asked for and done.
7. Nobody gets home, or gets a pearl home, without the fins to swim.
