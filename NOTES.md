# Notes

## Open questions
These are readings of the ticket on choruses and great chores that the owner may want changed.

- **Should a lone guest's report say how many great chores come next?** It doesn't, since a guest
  who plays alone gets the same game as before. Only a tide that had great chores says so.
- **What does a voice who can't see learn when a chorus is spoken?** Who gave what, as the terms
  said, and the limbs that they got themselves. They aren't shown what the other voices got.
- **Should one visitor be able to spoil a group's great chores?** Anyone who wears a body and leaves
  raises the voices that they take for the rest of the tide, as the ticket says. Unless the group
  finds another voice, that tide can't be perfect, and the next has one great chore fewer.

## Rules that must always hold
1. An exchange happens whole or not at all.
2. No limb is ever created or lost.
3. The same exchange always means the same thing within a village.
4. What a creature can do depends only on the limbs it has now.
5. No other visitor gets my limbs unless I agreed to that very exchange.
6. A chore is paid for once, and only when it was really asked for and done.
7. Nobody gets home, or gets a pearl home, without the fins to swim.
8. Nothing that another guest does can disconnect me.
9. A chorus moves no limb until every voice has agreed to that very chorus, and then moves them all.
10. A great chore pays once, only with enough voices, and the shares add up to its price.

## Other rules
- Every message from the server ends with an empty line, and has none inside it.
- Commands and names ignore case. A line that isn't a command is answered with a hint, and the
  connection stays open.
- A name is 1 to 20 letters, digits and hyphens. A guest can't have a local's name, or that of
  another guest in the village.
- Anyone who knows a village's name may join it. It holds 12 guests and has 6 bodies. A guest with
  no body can chat and read the chores, but sees no exchanges.
- A guest who has swum home may take another body in the same tide.
- A guest who disconnects leaves the body and its pearls in the village, and anyone may wear it. The
  tide doesn't end early while it lies there, and at high water its pearls are lost.
- A guest who can't see still feels their own limbs and an offer's terms, and hears of each chore
  that's done. Sight is judged after an exchange, so a speaker who gives away their last stalk
  doesn't see the result.
- A guest's notes keep the last 30 different requests that they saw, until they disconnect.
- Locals talk to each other only when someone watches, and never ask for an open chore. One with a
  claw may move a limb before it speaks.
- A guest has one offer at a time, which may be a chorus. It ends when any party to it goes home or
  disconnects, or the tide turns. Its parties are told when it's withdrawn or declined.
- An offer can't be accepted while a party's body, or that of a chorus's local, differs from when it
  was made. It can be once the limbs are put back, and earlier accepts stand.
- A chorus has two to six voices. Its proposer is one, each wears a body and has a socket, and no
  name or socket comes twice. With one exchange left, it can't be proposed or accepted.
- Each voice but the proposer accepts a chorus once, and all of them hear who has yet to. Any of
  those voices may decline it, even after accepting.
- Voices are listed in the order of their sockets, and not as they were typed.
- A chorus's terms show who would give which limbs, and never the meaning. A voice who can see at
  that moment is also shown what they'd get, and any ability that they'd lose. `offers` shows terms
  with the limbs as they were proposed.
- Great chores are posted the first time in a tide that two guests are wearing bodies at once. A
  body that's home or abandoned doesn't count. Everyone is told, and again when the number of voices
  rises, even if they're all done.
- A great chore takes the number of voices that holds when it's spoken. If too few say it, the local
  obeys and it stays on the board unpaid, and the speakers who can see are told why.
- Posting great chores doesn't change what the locals say, or which ordinary chores come next.
- The server keeps 10,000 villages, and one address may found any number of them. To make room it
  forgets the one that has been empty longest, which keeps its language but starts afresh, with one
  great chore.
- A guest who falls 64 KB behind misses news of the others until they've caught up, and is told so.
  Their own lines are always answered.
- A connection is closed after a line of over 512 bytes, or after silence: five minutes before
  joining, and an hour after. So is one that stops reading what it's sent: for a minute before
  joining, and an hour after.
