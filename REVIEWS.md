# Reviews
Both bugs below have since been fixed, and the owner has settled every question. NOTES.md has the
rules as they are today.

## 2027-01-07, at 4fc6b77
One small bug. Nothing was found against the twelve rules that must always hold.

**Tried,** on the built server: the ticket's six cases; odd lines (tabs, CRLF, Unicode, bad UTF-8,
stray commas, huge numbers, 512 and 513 bytes, a last line cut short); 150 six-voice choruses whose
accepts raced a `renew`; 10,300 villages founded and left, then 10,000 occupied at once; 10,000
chats and 10,000 renewals aimed at a guest who wasn't reading; 60,000 commands on one connection;
and a stranger in another group's village. The idle timeouts weren't waited out.

Every case below starts on a fresh server with the default seed, in mossy. ann wears body 1, bob
body 2 and cat body 3.

### Bugs
1. **`notes` drops a request that was just seen, and keeps older ones.**
   - Input: ann, alone, types `watch` 36 times, with `wear 1` again after the 16th and the 32nd, and
     then `notes`.
   - Right answer: it lists `crown eye-stalk, left hook-claw, back whip-fin`. She saw that at watch
     4 and again at watch 33, and NOTES.md says that notes keep "the last 30 different requests that
     they saw".
   - What it did: that note is gone, three watches after she saw it. The note from watch 5 (`left
     eye-stalk, chest sail-fin, back hook-claw`), which she hasn't seen since, is still there.

### For the owner to decide
These follow NOTES.md, but can hurt a player.
1. **A `decline` that crosses with a `renew` is refused, while the accept stands.** ann types
   `chorus oolo ann crown, bob left, cat tail`, and bob `accept 1`. ann's `renew` arrives just
   before his `decline 1`, which gets "You have no such offer." cat types `accept 2`, and bob loses
   a fin and can't swim, though his last word was no. Should an old number still do for declining?
2. **Whoever renews is bound before seeing the new terms.** ann types `offer bob left`, a fin for a
   fin. bob types `move left right`, which she isn't told of. She types `renew`, and he can
   `accept 2` before she has read it. She gets a claw and can't swim. A new `offer` has the same
   gap. Unlike a chorus's terms, a trade's don't warn of a lost ability.
3. **An accept stands when the local can no longer do the deed** (open question 2 in NOTES.md). bob
   types `move left right`. ann types `move crown tail` and
   `chorus mott ann crown, bob back left, cat right`, and bob accepts. cat types `ask mott chest`,
   which takes mott's fin. ann renews, and cat accepts. mott can't do the deed, and bob has given up
   a fin for it. Without cat's `ask`, mott obeys.
4. **A stranger who knows the village's name can spoil a tide.** One took the body of a guest who
   had disconnected, with its 3 pearls, and used up the tide with 15 `ask`s at once. Another wore a
   body and left, so the great chore took 3 voices with only two guests there.
5. **One address can use up the villages.** Founding 10,300 took 10 seconds, and NOTES.md has the
   server forget the empty ones to make room, best hauls included. With 10,000 occupied, a new
   village is refused. A village with a guest in it was unharmed.

## 2027-01-07, at 28cbc7c
One more bug, in how a connection is served. None was found in the rules of a village. The code is
the same as in the review above, so its findings stand. The cases start as they do there.

**Tried,** on the built server:
- All four timeouts, waited out in real time, and the hour with news, half a line or a flood too.
- 150,000 random commands over 1,377 tides, checked against limbs, offers, sight and reports worked
  out from the text alone. They had up to 12 guests, reconnects, the largest and smallest seeds, and
  names such as `left`, `1` and `-`. Few did a chore, and no chorus of over four voices was spoken.
- Learning the language by watching, in 7,300 villages up to 30 tides old. It took 3 to 6 watches.
- Slow readers, 12 guests all flooding at once, and 15,000 reset connections. Memory stayed at 4 MB
  in the last two.
- A full listener, a half-closed connection, SIGTERM, a restart, and first lines that resemble HTTP.

### Bugs
1. **By flooding a guest, another can hold back her `withdraw` or `decline`, and take her limb.**
   - Input: ann types `offer bob crown`, and her client pauses in reading. bob sends 2,000 `chat`s
     of 500 letters each, 100 every tenth of a second. ann sends `withdraw`. Thirty seconds later,
     bob types `accept 1`.
   - Right answer: his accept is refused, as it is without the flood. Her line reached the server
     long before his, and README.md says that a maker can withdraw an offer until it goes through.
     NOTES.md says that falling behind costs a guest news, and not that it holds up her commands.
   - What it did: the trade went through, 10 times in 10, and ann could no longer swim. When she
     read again, she was told that she'd missed some news, and "You have no such offer.", but
     nothing of the trade or her fin.
   - She needn't stop reading. At a steady 20 KB a second, with his accept a second after her
     `withdraw`, it also went through 10 times in 10. With a fast reader it never did.
   - A chorus is the same: cat types `chorus oolo ann left, bob crown, cat tail`, and ann accepts,
     is flooded and sends `decline 1`. bob's accept, three seconds later, takes her fin.

### For the owner to decide
These follow NOTES.md, but can hurt a player.
1. **Backing out with the wrong verb says that there's no offer, while it still binds.** ann types
   `chorus oolo ann left, bob crown, cat tail`, and bob `accept 1`. Her `decline 1` and his
   `withdraw` each get "You have no such offer." cat accepts, and ann can no longer swim. Should the
   refusal name the right verb?
2. **Rule 8 and the limit on not reading disagree.** ann sent a blank line every ten seconds, and
   read nothing. After one flood from another guest, her connection was reset an hour later. Without
   the flood, she stayed. Should a guest who's still sending be dropped?
3. **One guest can keep a full group from playing.** Six wear bodies, and five swim home. They're
   told "No body is free just now.", and can't raise the tide, so they wait for as long as the sixth
   does nothing. A blank line is enough to restart that guest's hour.
4. **Nobody is told that an offer to them was replaced.** ann types `offer bob left`, and then
   `offer cat left`. bob hears nothing, and may go on counting on that fin.
