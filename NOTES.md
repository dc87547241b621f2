# Notes

## Rules that must always hold
1. A block is accepted only when its checksum passes.
2. Nobody is given a bulletin unless its overall checksum passes.
3. A reception that's forwarded twice gets one vote.
4. The repeat list has exactly the blocks that are still unresolved.
5. A new reception that was heard correctly resolves its block, however many bad ones came before,
   unless it's stale, since it may have been counted before, or a full memory refuses it.
6. Nobody can vote in another station's name.
7. What the server has confirmed isn't lost in a crash.
8. A station has at most one vote, and is graded at most once, for one block of one broadcast.
9. A copy that passes its checksum is never shut out by a bad copy that's still waiting under its
   label.
10. `forward` exits with 0 only if the server confirmed every reception in its input.
11. A recount never accepts a block whose checksum fails, and never counts a copy twice in one vote
    or grades it twice.
12. Once a recount has finished, another changes nothing, unless something else has changed since
    the first began.
13. What a muted station's waiting copies contain makes no difference to how that block's vote comes
    out, among the copies that were kept.
14. A datagram that has been carried out once never undoes a later `mute` or `unmute`.
15. Only a broadcaster can recount, mute, unmute or forget.
16. Forgetting a station changes no block, no repeat list and no other station.
17. `forward` and `fetch` finish over a slow link that works, and still give up on a dead one.
18. A full memory never refuses a copy just because a station has no record, if it resolves a block
    with waiting copies.
19. A station without a key has no say in any vote.

## Other rules
- A reception's label is its station, block and broadcast. While a copy is waiting in the vote, a
  later one under its label replaces it if it passes its checksum by itself, as heard or with flips.
  That resolves the block, and the replaced copy is never graded.
- Any other copy under a used label changes nothing, so each pass over the blocks needs a higher
  broadcast number.
- A copy with the same bytes and confidences as one that's still in the vote is a duplicate, under
  any station's name or broadcast number, even if the one that's waiting is a muted station's. Once
  the block is accepted, such a copy is graded again.
- Only a station's eight highest-numbered broadcasts of a block stay in the vote.
- After the overall checksum fails, the old receptions stay counted, so it takes a new broadcast.
  The old blocks keep their memory until new ones replace them, or the bulletin is removed.
- A block's vote is taken when a copy of it arrives, even a muted station's, and leaves out nobody
  but the muted and the keyless. Only `recount` retakes it: a change in the weights, in who is muted
  or in the keys doesn't.
- A recount passes through the unresolved blocks in rising order, until a pass resolves nothing. It
  tries a block with all unmuted stations, and then without each in order of name. Each try uses the
  learned weights and then the stations' word, and the first result that passes is accepted.
- A block that a recount accepts has all its waiting copies graded before the next is tried, even
  those left out or muted. Any other block stays as it was.
- `recount` prints `N resolved, L left`, and adds `, completed` or `, restarted` if it caused that.
  After a lost reply it tries that batch of blocks again, and may understate what it did, but never
  stops early. If it's cut short, what was confirmed stays.
- Recounts that run at once each report their own blocks, and go on until neither resolves any.
- A muted station's copies have no say in any vote, whenever they came, until it's unmuted or
  forgotten. They're still taken, kept and graded, and one that passes its checksum by itself
  resolves its block.
- `forget` wipes a station's totals and learned weights and unmutes it, without taking a vote. Its
  waiting copies stay, have their say, and are graded into the new record. Used labels stay used.
- One `forget` wipes the record at most once, even if its replies are lost or its datagrams are
  replayed. No replay of an earlier `mute` undoes it.
- `mute`, `unmute` and `forget` print nothing, even if nothing changes, and work when memory is
  full. Of two that overlap, either may have the last word, and both exit with 0. A `forget` that
  exits with 0 has still had the record wiped while it ran.
- Only a station in the keys file can be muted, unmuted or forgotten. Any other name gets
  `no such station`. A station whose key is taken away keeps its record, and stays muted if it was.
- While there's no station's key under a name, its waiting copies are treated as a muted station's,
  in every rule here. But it isn't muted, and `stations` doesn't mark it.
- A new station is taken at its word. Its weight then follows its recent errors at each of 16 levels
  of confidence, and is nothing where it does no better than chance.
- If the learned weights don't recover a block, the vote is taken again with every station at its
  word. So stations that were graded against wrong blocks still recover others, and earn trust back.
- A copy that arrives after its block was accepted is still graded. Unresolved blocks grade nobody.
- `stations` gives each station's totals since it was last forgotten, and lists those that have been
  graded since then or are muted. A muted station's line ends with `, muted`, for any caller.
- A repeat list of over 512 blocks is read in pages, so it may have a block that was resolved while
  it was being read.
- A bulletin can't be empty, its announcement can't be changed, and its number can't be used again.
- Any caller with a key may read any bulletin.
- When memory is full, a reception that would add to it is told to try later, even a perfect one.
  One that resolves a block with waiting copies gets in, as does a recount. They use the store's
  reserve, but its last 256 KB are kept back for rule 18, and so that `mute` and `forget` work.
- A `remove` that's cut short has closed the bulletin, and has to be run again to free the rest.
- The keys file has a line of `ROLE NAME KEY` for each caller, and is read at startup. A key has at
  least 16 bytes, and a name has up to 32 of a-z, 0-9, - and _.
- A file that `fetch` creates can be read only by its owner.
- If a reply is lost or slow, `forward` may call a reception a duplicate of its own first try.
- `forward` reports and skips a bad line, and then exits with 1. If its input fails, it says so,
  sends what it holds, and exits with 1.
- While the server is silent, can't be reached or says to try later, `forward` keeps reading and
  keeps trying. Each block's copies are sent in the order read. With 100,000 unconfirmed receptions,
  it stops reading until there's room.
- New copies go before those that were told to try later, which are offered again at about 64 a
  second, or faster as the server takes some.
- After about 20 seconds with nothing confirmed, `forward` says why it's still trying, once for each
  outage. Time with nothing to send doesn't count. A line that the server refuses ends an outage.
- `forward` gives up once its input has ended or it's full, and about 20 seconds then pass with
  nothing confirmed. It prints its summary, says why it stopped and how many of the receptions read
  weren't confirmed, including any that were refused, and exits with 1.
- While the server says to try later, `forward` doesn't give up until each block's oldest copy has
  been offered and turned down since the last confirmation. It makes those offers at full speed.
- A bulletin that's unannounced or removed, or the wrong role, ends `forward` at once.
- `fetch` gives up after about 20 seconds in which no block has arrived, and saves nothing.
- Any other command gives up after about 20 seconds without a reply, and can be run again.
