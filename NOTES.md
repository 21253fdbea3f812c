# Notes

## Open questions
None.

## Rules that must always hold
1. An exchange happens whole or not at all.
2. No limb is ever created or lost.
3. The same exchange always means the same thing within a village.
4. What a creature can do depends only on the limbs it has now.
5. No other visitor gets my limbs unless I agreed to that very exchange.
6. A chore is paid for once, and only when it was really asked for and done.
7. Nobody gets home, or gets a pearl home, without the fins to swim.
8. Nothing that another guest does can disconnect me. The one exception is that an hour of not
   reading ends my connection, even if it was another guest's news that filled it.
9. A chorus moves no limb until every voice has agreed to that very chorus, and then moves them all.
10. A great chore pays once, only with enough voices, and the shares add up to its price.
11. Renewing moves no limb, uses no exchange, and leaves every other guest's offer as it was.
12. An offer that has just been renewed is never refused because limbs have moved.
13. Once I've withdrawn or declined an offer, it never moves my limbs, however it was renewed and
    however much the others send me.
14. A `decline` ends only the offer that has or had that number.
15. My notes have the last 30 different requests that I saw.

## Other rules
- Every message from the server ends with an empty line, and has none inside it.
- Commands and names ignore case. A line that isn't a command is answered with a hint, and the
  connection stays open.
- A name is 1 to 20 letters, digits and hyphens. A guest can't have a local's name, or that of
  another guest in the village.
- Anyone who knows a village's name may join it. It holds 12 guests and has 6 bodies. A guest with
  no body can chat and read the chores, but sees no exchanges.
- A guest who has swum home may take another body in the same tide.
- A guest who disconnects leaves the body and its pearls in the village, and anyone may wear it. The
  tide doesn't end early while it lies there, and at high water its pearls are lost.
- A guest who can't see still feels their own limbs and an offer's terms, and hears of each chore
  that's done. Sight is judged after an exchange, so a speaker who gives away their last stalk
  doesn't see the result.
- Notes are listed by when each request was last seen, oldest first, and last until their guest
  disconnects.
- Locals talk to each other only when someone watches, and never ask for an open chore. One with a
  claw may move a limb before it speaks.
- A guest has one offer at a time, which may be a chorus. It ends when any party to it goes home or
  disconnects, or the tide turns. Its parties are told when it's withdrawn or declined.
- When an `offer` or a `chorus` replaces an open one, every party to the old one, its maker too, is
  first told that it's withdrawn. Nobody else is, and a refused command replaces nothing.
- An offer can't be accepted while a party's body, or that of a chorus's local, differs from when it
  was made or last renewed. It can be once the limbs are put back, and earlier accepts stand. The
  refusal says so, and that its maker can `renew` it.
- A renewed offer always has a new number, and only that can be accepted. So an `accept` that
  crosses with a `renew` never agrees to terms that its guest hadn't been sent.
- An open offer can be declined by any number that it has had, and its parties are told under its
  present one. An offer that replaces another inherits none of its numbers, or its renewals.
- A maker's `decline` of their own offer does just what `withdraw` does. A `withdraw` with no offer
  of one's own is refused, and names `decline NUMBER` for each open offer put to that guest.
- Making or renewing an offer binds its maker at once. Another voice's accept stands exactly when
  every voice would give the same limbs as before, that voice would get the same limbs, and they'd
  lose no ability that they wouldn't have lost before. It makes no difference whether they can see,
  or whether the local can still do the deed. An accept that has lapsed doesn't come back.
- Only its parties are told that an offer is renewed, and only those who have yet to accept are
  asked to.
- A chorus has two to six voices. Its proposer is one, each wears a body and has a socket, and no
  name or socket comes twice. With one exchange left, it can't be proposed, renewed or accepted.
- Each voice but the proposer accepts a chorus once, and all of them hear who has yet to. Any of
  those voices may decline it, even after accepting.
- Voices are listed in the order of their sockets, and not as they were typed.
- A chorus's terms show who would give which limbs, and never the meaning. A voice who can see at
  that moment is also shown what they'd get, and any ability that they'd lose. `offers` shows terms
  with the limbs as they were proposed or last renewed.
- When a chorus is spoken, a voice who can't see is told who gave what, and the limbs that they got
  themselves, but not what the other voices got.
- Great chores are posted the first time in a tide that two guests are wearing bodies at once. A
  body that's home or abandoned doesn't count. Everyone is told, and again when the number of voices
  rises, even if they're all done.
- A great chore takes the number of voices that holds when it's spoken. If too few say it, the local
  obeys and it stays on the board unpaid, and the speakers who can see are told why.
- A tide's report says how many great chores come next only if that tide had any.
- Posting great chores doesn't change what the locals say, or which ordinary chores come next.
- The server keeps 10,000 villages, and one address may found any number of them. To make room it
  forgets the one that has been empty longest, which keeps its language but starts afresh, with one
  great chore.
- A guest who falls 64 KB behind misses news of the others until they've caught up, and is told so.
  Their own lines are always answered, in order with the news.
- A guest's lines are carried out promptly and in order, however much news they haven't read. Only
  64 KB or more of unread answers to their own lines holds them up.
- A guest leaves the village as soon as they quit, hang up or send too long a line, and is
  still sent what they hadn't read. A shutdown doesn't wait for a guest to catch up on news.
- A connection is closed after a line of over 512 bytes, or after silence: five minutes before
  joining, and an hour after. So is one that stops reading what it's sent: for a minute before
  joining, and an hour after.
