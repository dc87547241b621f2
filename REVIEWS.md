# Reviews

## 2027-01-08, at b40709e
One bug, which needs a full memory. No wrong block, bulletin, repeat list or total was seen.

### Tried, on the built program
- 30,000 random steps against a model written for this review: receptions, forgeries, `recount`,
  `mute`, `unmute`, `forget`, `remove` and kills, with blocks of 1 to 16 bytes. They agreed, except
  in which way `stations` rounds an exact half.
- The largest bulletin from five stations at once, with a kill, a `mute` and a `forget` partway,
  then `recount` and `fetch`. A link that loses, repeats and reorders datagrams, and then a replay
  of all 1,633 requests.
- Odd lines (CRLF, a byte-order mark, binary, cut short, 128 MiB long), names such as `-h`,
  oversized datagrams, and `fetch` to a link, a pipe and a folder.
- Two servers on one folder, and each data file cut, changed or removed. A journal that's cut
  partway opens with fewer blocks, and the log says so.
- A full memory, with several block sizes, with 240 copies of each block, and across a restart.
- Not tried: a full disk, a power failure, IPv6, and a host with several addresses.

### Bug
**1. With memory full, good copies of blocks with waiting copies can all be refused, as after
`forget`.** Run the server with `STET_MEMORY=50M`, and `as` from README.md:

```sh
seq 3000000 | head -c 16777216 > news
as studio announce 7 news
goodfile encode 7 news | goodfile fade --seed 2 --snr 60 > good
goodfile encode 7 news | goodfile fade --seed 1 --snr=-10 > noise
head -n 1 good | as oslo forward 7 1    # oslo now has a record
as oslo forward 7 1 < noise             # about 56,900 waiting, and memory is full
as oslo forward 7 1 < noise             # takes up any room that's left
as studio forget oslo
sed -n 1001,2000p good | as oslo forward 7 2
```

- The right answer is `1000 resolved`. README.md and NOTES.md say that a good copy of a block with
  waiting copies normally still gets in, and makes room. Without the `forget`, all 1,000 do (3 runs
  of 3).
- The program printed `nothing forwarded`, gave up with `1000 receptions weren't confirmed`, and
  exited with 1 (4 runs of 4).
- It does the same on a new server, with neither the `head` line nor the `forget` (3 runs of 3,
  though with just one pass of noise they did get in). With blocks of 64 bytes and
  `STET_MEMORY=100M`, 1,000 of 1,000 perfect copies were refused even though their stations had
  records.
- The owner has accepted that a full memory may refuse a good copy, so it's the promise of
  "normally" that fails. It's mild: `forward` says what happened, and `remove` still makes room.

### For the owner to decide
Each was seen. Each follows from a rule or a limit that's written down, but could hurt a user.

1. **`forward` can give up while it holds copies that would make room.** Fill the memory as above,
   with one pass of noise and no `forget`. Then forward 3,000 new hopeless lines, followed by 10,000
   good ones for other blocks. In 6 runs of 7 it gave up with none resolved. With the lines
   reversed, all 10,000 were resolved. A live receiver's copies would be lost.
2. **A stale copy is dropped even if it's perfect.** After oslo sends noise for a block as
   broadcasts 2 to 9, its perfect copy from broadcast 1 gives `1 stale` and exit code 0, and the
   block stays on the repeat list. README.md has that exception, but rule 5 in NOTES.md doesn't.
3. **Taking a station's key away leaves its waiting copies in the vote, and it can't then be
   muted.** README.md gives that as the way to shut a station out. With quito's and rome's inverted
   copies waiting and their keys gone, oslo's and lima's copies don't recover the block, even by
   `recount`, and `mute quito` gives `no such station`.
4. **A `remove` that gave up can be carried out later by whoever overheard it.** The command exited
   with 1 and `status` still said `complete`. One replayed datagram then removed the bulletin for
   good. README.md warns of this only for `mute`, `unmute` and `forget`.
5. **A muted forger still costs a whole broadcast, and the honest station takes the blame.** Muted
   quito forged one block of three, and oslo sent all three perfectly. The bulletin restarted,
   oslo's copies were then duplicates, and `stations` gave oslo 16.67% of bits wrong and quito
   0.00%.
6. **A muted station's copy silences an identical one,** so a block that oslo and lima could recover
   stays unresolved. The owner has settled this already.
7. **One recording is graded again under each new broadcast number,** once its block is accepted.
   Sent as broadcasts 1, 2 and 3, it gave `3 graded`, so a station can pad its record.
