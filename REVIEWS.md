# Reviews

## 2027-01-07, at 4fc6b77
One small bug. Nothing was found against the twelve rules that must always hold.

**Tried,** on the built server: the ticket's six cases; odd lines (tabs, CRLF, Unicode, bad UTF-8,
stray commas, huge numbers, 512 and 513 bytes, a last line cut short); 150 six-voice choruses whose
accepts raced a `renew`; 10,300 villages founded and left, then 10,000 occupied at once; 10,000
chats and 10,000 renewals aimed at a guest who wasn't reading; 60,000 commands on one connection;
and a stranger in another group's village. The idle timeouts weren't waited out.

Every case below starts on a fresh server with the default seed, in mossy. ann wears body 1, bob
body 2 and cat body 3.

### Bugs
1. **`notes` drops a request that was just seen, and keeps older ones.**
   - Input: ann, alone, types `watch` 36 times, with `wear 1` again after the 16th and the 32nd, and
     then `notes`.
   - Right answer: it lists `crown eye-stalk, left hook-claw, back whip-fin`. She saw that at watch
     4 and again at watch 33, and NOTES.md says that notes keep "the last 30 different requests that
     they saw".
   - What it did: that note is gone, three watches after she saw it. The note from watch 5 (`left
     eye-stalk, chest sail-fin, back hook-claw`), which she hasn't seen since, is still there.

### For the owner to decide
These follow NOTES.md, but can hurt a player.
1. **A `decline` that crosses with a `renew` is refused, while the accept stands.** ann types
   `chorus oolo ann crown, bob left, cat tail`, and bob `accept 1`. ann's `renew` arrives just
   before his `decline 1`, which gets "You have no such offer." cat types `accept 2`, and bob loses
   a fin and can't swim, though his last word was no. Should an old number still do for declining?
2. **Whoever renews is bound before seeing the new terms.** ann types `offer bob left`, a fin for a
   fin. bob types `move left right`, which she isn't told of. She types `renew`, and he can
   `accept 2` before she has read it. She gets a claw and can't swim. A new `offer` has the same
   gap. Unlike a chorus's terms, a trade's don't warn of a lost ability.
3. **An accept stands when the local can no longer do the deed** (open question 2 in NOTES.md). bob
   types `move left right`. ann types `move crown tail` and
   `chorus mott ann crown, bob back left, cat right`, and bob accepts. cat types `ask mott chest`,
   which takes mott's fin. ann renews, and cat accepts. mott can't do the deed, and bob has given up
   a fin for it. Without cat's `ask`, mott obeys.
4. **A stranger who knows the village's name can spoil a tide.** One took the body of a guest who
   had disconnected, with its 3 pearls, and used up the tide with 15 `ask`s at once. Another wore a
   body and left, so the great chore took 3 voices with only two guests there.
5. **One address can use up the villages.** Founding 10,300 took 10 seconds, and NOTES.md has the
   server forget the empty ones to make room, best hauls included. With 10,000 occupied, a new
   village is refused. A village with a guest in it was unharmed.
