# Notes

## Open questions
SPEC.md is a short brief. These are the readings that the owner is likeliest to want changed.

- **Should a village survive a restart?** The brief doesn't say, so nothing is saved. A village's
  language comes from its name and the server's seed, so that does survive, but its limbs are dealt
  afresh.
- **What stops a visitor from just swapping the fins back?** Any exchange can be undone by another,
  so a request would cost nothing. Exchanges are therefore rationed by a tide that the village
  shares.
- **Is the meaning in what's given, or in what comes back too?** Only in what the speaker gives.
  Otherwise nobody could say a thing without first finding a listener with the right limbs.
- **Should a group be able to keep strangers out?** Anyone who knows a village's name may join it.
  A stranger can strand everyone with 16 quick `watch`es, flood the chat, or pad a chat line so that
  it wraps and looks like the game's own words. A password for each village would stop that.
- **Should a body wait for a guest who is cut off?** Anyone may wear it at once, pearls and all, so
  rule 5 only protects a guest while they're connected. It could be kept for them for a while.
- **Should groups have to plan more than they do?** The brief says that they must, but a lone player
  can win a perfect tide, as test/solo.stet does. And `wear` and then `home` gets that player a new
  tide and new chores for nothing. A shorter tide, or no early end to one, would make fins dearer.
- **Should an offer show limbs to a guest who can't see?** It does, and it's free. By offering all
  six sockets before and after, such a guest can work out another visitor's exchange. An offer could
  take a stalk, but then a blind guest couldn't ask a friend for one.
- **Should an offer end once limbs have moved?** It's refused with "It takes a new one", but it can
  be accepted again if the limbs are put back, which its maker may not expect.
- **Should one address be limited to a few villages?** None is. 10,000 quick visits make the server
  forget every empty village, and 10,000 open connections stop anyone from founding another. A limit
  would also hit a school or an office that shares an address.

## Rules that must always hold
1. An exchange happens whole or not at all.
2. No limb is ever created or lost.
3. The same exchange always means the same thing within a village.
4. What a creature can do depends only on the limbs it has now.
5. No other visitor gets my limbs unless I agreed to that very exchange.
6. A chore is paid for once, and only when it was really asked for and done.
7. Nobody gets home, or gets a pearl home, without the fins to swim.
8. Nothing that another guest does can disconnect me.

## Other rules
- Every message from the server ends with an empty line, and has none inside it.
- Commands and names ignore case. A line that isn't a command is answered with a hint, and the
  connection stays open.
- A name is 1 to 20 letters, digits and hyphens. A guest can't have a local's name, or that of
  another guest in the village.
- A village holds 12 guests and has 6 bodies. A guest with no body can chat and read the chores, but
  sees no exchanges.
- A guest who has swum home may take another body in the same tide.
- A guest who disconnects leaves the body and its pearls in the village, and anyone may wear it. The
  tide doesn't end early while it lies there, and at high water its pearls are lost.
- A guest who can't see still feels their own limbs and an offer's terms, and hears of each chore
  that's done. Sight is judged after an exchange, so a speaker who gives away their last stalk
  doesn't see the result.
- A guest's notes keep the last 30 different requests that they saw, until they disconnect.
- Locals talk to each other only when someone watches, and never ask for an open chore. One with a
  claw may move a limb before it speaks.
- A guest has one offer at a time. It can't be accepted while either body differs from when it was
  made, and it ends when either guest goes home or disconnects, or the tide turns.
- The server keeps 10,000 villages. To make room it forgets the one that has been empty longest,
  which keeps its language but starts afresh.
- A guest who falls 64 KB behind misses news of the others until they've caught up, and is told so.
  Their own lines are always answered.
- A connection is closed after a line of over 512 bytes, or after silence: five minutes before
  joining, and an hour after. So is one that stops reading what it's sent: for a minute before
  joining, and an hour after.
