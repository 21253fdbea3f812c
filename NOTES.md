# Notes

## Rules that must always hold
1. An exchange happens whole or not at all, and a trade or a chorus moves no limb until every party
   has agreed to that very exchange.
2. No limb is ever created or lost.
3. The same exchange always means the same thing within a village.
4. What a creature can do depends only on the limbs it has now. So nobody gets home, or gets a pearl
   home, without the fins to swim.
5. A chore is paid for once, and only when it was really asked for and done, by enough voices if
   it's a great one. The shares add up to its price.
6. Renewing moves no limb, uses no exchange, and touches no other guest's offer. An offer that has
   just been renewed is never refused because limbs have moved.
7. Once I've withdrawn or declined an offer, it never moves my limbs, however it was renewed and
   however much the others send me. A `decline` ends only the offer that has or had that number.
8. My notes have the last 30 different requests that I saw.
9. Nothing that another guest does can disconnect me. The one exception is that an hour of not
   reading ends my connection, even if it was another guest's news that filled it.

## Other rules
These are the ones that neither SPEC.md nor README.md gives.

### Guests and villages
- A name is 1 to 20 letters, digits and hyphens. A guest can't have a local's name, or that of
  another guest in the village.
- A village holds 12 guests and has 6 bodies. A guest with no body can chat and read the chores, but
  sees no exchanges. One who has swum home may take another body in the same tide.
- A guest who disconnects leaves the body and its pearls in the village, and anyone may wear it. The
  tide doesn't end early while it lies there, and at high water its pearls are lost.
- The server keeps 10,000 villages, whoever founded them. To make room it forgets the one that has
  been empty longest, which keeps its language but starts afresh.

### Seeing
- A guest who can't see still feels their own limbs and an offer's terms, and hears of each chore
  that's done. Sight is judged after an exchange, so a speaker who gives away their last stalk
  doesn't see the result.
- A chorus's terms show who would give which limbs, and never the meaning. A voice who can see at
  that moment is also shown what they'd get, and any ability that they'd lose. Once it's spoken, a
  voice who can't see is told who gave what and what they got themselves, but not what others got.
- Locals talk to each other only when someone watches, and never ask for an open chore. One with a
  claw may move a limb before it speaks.
- Notes are listed by when each request was last seen, oldest first, and last until their guest
  disconnects.

### Offers
- A guest has one offer at a time, which may be a chorus. It ends when any party to it goes home or
  disconnects, or the tide turns.
- Only its parties hear that an offer is made, renewed, withdrawn or declined, or who has yet to
  accept it. They're told under its present number, and only those who have yet to accept are asked
  to. `offers` shows its terms with the limbs as they were when it was made or last renewed.
- When an offer replaces another, the old one's parties, its maker too, are first told that it's
  withdrawn. The new one inherits none of its numbers or renewals. A refused one replaces nothing.
- Making or renewing an offer binds its maker at once. Another voice accepts only once. Their accept
  stands while limbs are moved and put back, and a renewal doesn't ask whether they can see or
  whether the local can still do the deed. One that has lapsed doesn't come back.
- Any limb of a party, or of a chorus's local, counts as having moved, even in a socket that the
  offer doesn't name. The refusal says to put it back or `renew`.
- A `withdraw` with no offer of one's own is refused, and names `decline NUMBER` for each open offer
  put to that guest.
- A chorus has two to six voices. Its proposer is one, each wears a body and has a socket, and no
  name or socket comes twice. They're listed in the order of their sockets. With one exchange left,
  it can't be proposed, renewed or accepted.

### Great chores
- They're posted the first time in a tide that two guests are wearing bodies at once. A body that's
  home or abandoned doesn't count. Everyone is told, and again when the number of voices rises, even
  if they're all done.
- One takes the number of voices that holds when it's spoken. If too few say it, the local obeys and
  it stays on the board unpaid, and the speakers who can see are told why.
- A tide's report says how many come next only if that tide had any.

### Connections
- Every message from the server ends with an empty line, and has none inside it.
- Commands and names ignore case. A line that isn't a command is answered with a hint, and the
  connection stays open.
- A guest who falls 64 KB behind misses news until they've caught up, and is told so. Their own
  lines are always answered, in order with the news.
- A guest leaves the village as soon as they quit, hang up or send too long a line, and is still
  sent what they hadn't read. A shutdown doesn't wait for a guest to catch up on news.
