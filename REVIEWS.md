# Reviews

## 2027-01-08, at b40709e
One bug, which needs a full memory. No wrong block, bulletin, repeat list or total was seen.

### Tried, on the built program
- 30,000 random steps against a model written for this review: receptions, forgeries, `recount`,
  `mute`, `unmute`, `forget`, `remove` and kills, with blocks of 1 to 16 bytes. They agreed, except
  in which way `stations` rounds an exact half.
- The largest bulletin from five stations at once, with a kill, a `mute` and a `forget` partway,
  then `recount` and `fetch`. A link that loses, repeats and reorders datagrams, and then a replay
  of all 1,633 requests.
- Odd lines (CRLF, a byte-order mark, binary, cut short, 128 MiB long), names such as `-h`,
  oversized datagrams, and `fetch` to a link, a pipe and a folder.
- Two servers on one folder, and each data file cut, changed or removed. A journal that's cut
  partway opens with fewer blocks, and the log says so.
- A full memory, with several block sizes, with 240 copies of each block, and across a restart.
- Not tried: a full disk, a power failure, IPv6, and a host with several addresses.

### Bug
**1. With memory full, good copies of blocks with waiting copies can all be refused, as after
`forget`.** Run the server with `STET_MEMORY=50M`, and `as` from README.md:

```sh
seq 3000000 | head -c 16777216 > news
as studio announce 7 news
goodfile encode 7 news | goodfile fade --seed 2 --snr 60 > good
goodfile encode 7 news | goodfile fade --seed 1 --snr=-10 > noise
head -n 1 good | as oslo forward 7 1    # oslo now has a record
as oslo forward 7 1 < noise             # about 56,900 waiting, and memory is full
as oslo forward 7 1 < noise             # takes up any room that's left
as studio forget oslo
sed -n 1001,2000p good | as oslo forward 7 2
```

- The right answer is `1000 resolved`. README.md and NOTES.md say that a good copy of a block with
  waiting copies normally still gets in, and makes room. Without the `forget`, all 1,000 do (3 runs
  of 3).
- The program printed `nothing forwarded`, gave up with `1000 receptions weren't confirmed`, and
  exited with 1 (4 runs of 4).
- It does the same on a new server, with neither the `head` line nor the `forget` (3 runs of 3,
  though with just one pass of noise they did get in). With blocks of 64 bytes and
  `STET_MEMORY=100M`, 1,000 of 1,000 perfect copies were refused even though their stations had
  records.
- The owner has accepted that a full memory may refuse a good copy, so it's the promise of
  "normally" that fails. It's mild: `forward` says what happened, and `remove` still makes room.

### For the owner to decide
Each was seen. Each follows from a rule or a limit that's written down, but could hurt a user.

1. **`forward` can give up while it holds copies that would make room.** Fill the memory as above,
   with one pass of noise and no `forget`. Then forward 3,000 new hopeless lines, followed by 10,000
   good ones for other blocks. In 6 runs of 7 it gave up with none resolved. With the lines
   reversed, all 10,000 were resolved. A live receiver's copies would be lost.
2. **A stale copy is dropped even if it's perfect.** After oslo sends noise for a block as
   broadcasts 2 to 9, its perfect copy from broadcast 1 gives `1 stale` and exit code 0, and the
   block stays on the repeat list. README.md has that exception, but rule 5 in NOTES.md doesn't.
3. **Taking a station's key away leaves its waiting copies in the vote, and it can't then be
   muted.** README.md gives that as the way to shut a station out. With quito's and rome's inverted
   copies waiting and their keys gone, oslo's and lima's copies don't recover the block, even by
   `recount`, and `mute quito` gives `no such station`.
4. **A `remove` that gave up can be carried out later by whoever overheard it.** The command exited
   with 1 and `status` still said `complete`. One replayed datagram then removed the bulletin for
   good. README.md warns of this only for `mute`, `unmute` and `forget`.
5. **A muted forger still costs a whole broadcast, and the honest station takes the blame.** Muted
   quito forged one block of three, and oslo sent all three perfectly. The bulletin restarted,
   oslo's copies were then duplicates, and `stations` gave oslo 16.67% of bits wrong and quito
   0.00%.
6. **A muted station's copy silences an identical one,** so a block that oslo and lima could recover
   stays unresolved. The owner has settled this already.
7. **One recording is graded again under each new broadcast number,** once its block is accepted.
   Sent as broadcasts 1, 2 and 3, it gave `3 graded`, so a station can pad its record.

## 2027-01-08, again, at 385d1fa
Two bugs, which both need a slow link. No wrong block, bulletin, repeat list or total was seen.

### Tried, on the built program
- Links of 34 to 256 kbit/s with queues of 10 to 1,000 datagrams, and a large `fetch` with loss.
- Data that three earlier versions saved before a kill, with complete, restarted, waiting and
  removed bulletins. All of it was kept. Going back to an old version is refused, and loses nothing.
- Forty stations at once, beside a `fetch` and a `recount`. Twenty-five bulletins recovered and
  removed in turn, with no growth in memory or on disk.
- Memory filled by accepted blocks, and then `recount`, a kill and `remove`. Writes that fail at a
  limit on file size, and later work again: nothing confirmed was lost, or graded twice.
- IPv6, a host name, a port in use, empty datagrams, odd keys files, pipes in place of files, and
  bulletins of all zeros, all ones, or another bulletin's frames.
- Still not tried: a really full disk, a power failure, and a host with several addresses.

### Bugs
Both use the server on port 7411 and `as` from README.md. The link is this relay, on port 7412. Its
arguments are the server's port, kbit/s towards the server, the datagrams that it can queue, and the
percentage lost each way. No real modem was tried.

```python
import queue, random, select, socket, sys, threading, time
port, kbit, depth, loss = map(int, sys.argv[1:])
udp = lambda: socket.socket(type=socket.SOCK_DGRAM)
front, backs, line = udp(), {}, queue.Queue(depth)
front.bind(("127.0.0.1", port + 1))
def uplink():
    for back, data in iter(line.get, None):
        time.sleep(len(data) / (125 * kbit))
        back.sendto(data, ("127.0.0.1", port))
threading.Thread(target=uplink, daemon=True).start()
while ready := select.select([front, *backs.values()], [], [], 60)[0]:
    data, sender = ready[0].recvfrom(2000)
    if random.randrange(100) < loss: continue
    if ready[0] is not front: front.sendto(data, next(a for a in backs if backs[a] is ready[0]))
    elif not line.full(): line.put((backs.setdefault(sender, udp()), data))
```

```sh
slowly() { name=$1; shift; goodfile "$@" --server 127.0.0.1:7412 --key $name.key; }
seq 20000 > news    # README.md's bulletin, of 426 blocks
as studio announce 7 news
goodfile encode 7 news | goodfile fade --seed 1 --snr 60 > good
```

**1. On a slow link that loses nothing, `forward` gives up on a working server, and most of its
receptions are lost.**

```sh
python3 relay.py 7411 56 1000 0 &
slowly oslo forward 7 1 < good
```

- The right answer is `425 resolved, 1 completed`. The stations are remote, the server answers all
  that reaches it, and the link is fast enough: fed ten lines a second, `forward` finishes in 43
  seconds (3 runs of 3).
- After 53 seconds the program printed `89 resolved`, `gave up: no reply: the server is down, or
  doesn't know this key` and `337 receptions weren't confirmed`, and exited with 1 (3 runs of 3).
- A short outage does the same to a live station. Feed it ten lines a second, and after 5 seconds
  stop the server for 5. `forward` never recovered, and left 278 unconfirmed (3 runs of 3).
  README.md says that it can run unattended, and outlasts an outage.
- A queue of 256 fails in the same way. With 128 it finishes, but takes 138 seconds.

**2. On a slow link, `fetch` fails, or takes minutes, for a bulletin of 109 KB.**

```sh
as oslo forward 7 1 < good
python3 relay.py 7411 128 10 0 &
slowly studio fetch 7 --out recovered
```

- The right answer is the file. A client that asks for one block at a time gets it over that link
  in 29 seconds, and NOTES.md has a command give up only after about 20 seconds without a reply.
- After 20 seconds the program printed `no reply: the server is down, or doesn't know this key`,
  saved nothing, and exited with 1, though the server was answering (3 runs of 3).
- It does the same on bug 1's link, which drops nothing (3 runs of 3). At 128 kbit/s with a queue of
  1,000, it succeeds in 184 seconds.

### For the owner to decide
Each was seen. These are in addition to the seven above.

1. **A mistyped bulletin number uses up that bulletin's labels.** oslo forwarded another bulletin's
   frames of the same size as `forward 5 1`. Its real, slightly damaged copies then gave
   `426 duplicate` and exit code 0. With lima's they recovered 300 blocks, and without the slip 381.
2. **Stopping `forward` drops what it holds without a word.** After SIGTERM, SIGINT or SIGHUP during
   an outage, it prints neither its summary nor how many receptions weren't confirmed.
3. **One unlucky block ends a whole `fetch`, and the next begins from nothing.** With 15% lost each
   way, 1 fetch in 3 of a 7 MB bulletin failed, after 80 seconds. One failed at 10%, out of 4.
4. **A stranger who overhears one recount datagram can hold every station up.** Replayed 300 times a
   second, which is under 3 Mbit/s, it stretched a `forward` from under a second to 75, outlasting
   the replay. It needs a bulletin with waiting copies. README.md gives only the cost of one batch.
5. **Nothing shows that a station's scale of confidence is too short.** Three stations recovered 418
   blocks of 426 on the full scale, and 23 on a scale of 1 to 15. `forward` gave no warning, and
   `stations` made them look better, with 2.0 to 2.5% of bits wrong in place of about 2.9%.
