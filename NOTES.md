# Notes
README.md defines the terms that are used here.

## Rules that must always hold
1. A block is accepted only when its checksum passes, whether in a vote or in a recount.
2. Nobody is given a bulletin unless its overall checksum passes.
3. The repeat list has exactly the blocks that are still unresolved.
4. A reception that's forwarded twice gets one vote. Each label counts at most once in any vote or
   recount, and is graded at most once.
5. A new copy that passes its checksum resolves its block, however many bad ones came before, even
   if one is still waiting under its label. Only being stale or a full memory can stop it.
6. A full memory never refuses a copy just because a station has no record, if it resolves a block
   with waiting copies.
7. A station that's muted or has no key has no say in any vote. What its waiting copies contain
   makes no difference to how the vote comes out, among the copies that were kept.
8. Once a recount has finished, another changes nothing, unless something else has changed since the
   first began.
9. Forgetting a station changes no block, no repeat list and no other station.
10. Nobody can vote in another station's name.
11. Only a broadcaster can recount, mute, unmute or forget.
12. A datagram that has been carried out once never undoes a later `mute`, `unmute` or `forget`.
13. What the server has confirmed isn't lost in a crash.
14. `forward` exits with 0 only if the server confirmed every reception in its input.
15. `forward` and `fetch` finish over a slow link that works, and still give up on a dead one.

## Other rules
### Bulletins
- A bulletin can't be empty, its announcement can't be changed, and its number can't be used again.
- Any caller with a key may read any bulletin.
- After the overall checksum fails, the old receptions stay counted, so it takes a new broadcast.
  The old blocks keep their memory until new ones replace them, or the bulletin is removed.
- A repeat list of over 512 blocks is read in pages, so it may have a block that was resolved while
  it was being read.
- A file that `fetch` creates can be read only by its owner.
- A `remove` that's cut short has closed the bulletin, and has to be run again to free the rest.

### Votes
- While a copy is waiting, a later one under its label replaces it if it passes its checksum by
  itself, as heard or with flips. The replaced copy is never graded. Any other copy under a used
  label changes nothing.
- A copy that's identical to a waiting one is a duplicate, under any station's name or broadcast
  number.
- A block's vote is taken when a copy of it arrives, even a muted station's, and leaves out nobody
  but the muted and the keyless. A change in the weights doesn't retake it.
- A station's weight follows its recent errors at each of 16 levels of confidence, and is nothing
  where it does no better than chance. Unresolved blocks grade nobody.
- If the learned weights don't recover a block, the vote is taken again with every station at its
  word. So stations that were graded against wrong blocks still recover others, and earn trust back.

### Recounts
- A pass goes through the unresolved blocks in rising order. It tries a block with all the stations
  that have a say, and then without each in order of name. Each try uses the learned weights and
  then the stations' word, and the first result that passes is accepted.
- A block that a recount accepts has all its waiting copies graded before the next is tried, even
  those that were left out or had no say.
- After a lost reply, `recount` tries that batch of blocks again. It may then understate what it
  did, but never stops early.
- Recounts that run at once each report their own blocks, and go on until neither resolves any.

### Stations
- `stations` gives each station's totals since it was last forgotten, and lists those that have been
  graded since then or are muted. A muted station's line ends with `, muted`, for any caller.
- Only a station in the keys file can be muted, unmuted or forgotten. Any other name gets
  `no such station`.
- A station whose key is taken away keeps its record, and `stations` marks it only if it was muted.
- `mute`, `unmute` and `forget` print nothing, even if nothing changes. Of two that overlap, either
  may have the last word, and both exit with 0.
- They work when memory is full. The last 256 KB of the reserve are kept back for them, for `remove`
  and for rule 6, so other copies that would need that room are told to try later.
- A forgotten station's used labels stay used.

### Forwarding
- `forward` reports and skips a bad line, and then exits with 1. If its input fails, it says so,
  sends what it holds, and exits with 1.
- A bulletin that's unannounced or removed, or the wrong role, ends `forward` at once.
- If a reply is lost or slow, `forward` may call a reception a duplicate of its own first try.
- New copies go before those that were told to try later, which are offered again at about 64 a
  second, or faster as the server takes some. `forward` doesn't give up on such a server until each
  block's oldest copy has been offered and turned down since the last confirmation. It makes those
  offers at full speed.
- After about 20 seconds with nothing confirmed, `forward` says why it's still trying, once for each
  outage. Time with nothing to send doesn't count. A line that the server refuses ends an outage.
- When `forward` gives up, it prints its summary, says why it stopped and how many of the receptions
  read weren't confirmed, including any that were refused, and exits with 1.
