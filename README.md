# Good File From Bad Copies

A UDP server that recovers a shortwave bulletin from damaged copies. Listening stations forward each
block as they heard it, with a confidence for each byte. The server takes a weighted vote on every
bit, looks for flips among the 32 least certain bits that make the block's checksum pass, and
learns from each accepted block how far to believe each station. It gives out the bulletin, or the
list of blocks to repeat.

The same program has commands for the broadcaster and the stations, and a simulated fading channel.
`goodfile --help` lists them, and PROTOCOL.md has what's needed to write a client of your own.

## Try it
Build it with `stet build -o goodfile`, and put that on your PATH. Then, in an empty folder:

```sh
# Each caller has a key of its own, and the server has them all.
new_key() { echo "$1 $2 $(od -An -N16 -tx1 /dev/urandom | tr -d ' ')" > $2.key; }
new_key broadcaster studio
for name in oslo lima perth; do new_key station $name; done
cat *.key > keys
goodfile serve --listen 127.0.0.1:7411 --keys keys --data data &

as() { name=$1; shift; goodfile "$@" --server 127.0.0.1:7411 --key $name.key; }

# The first broadcast of bulletin 7. No station hears a single block correctly.
seq 20000 > news.txt
as studio announce 7 news.txt
goodfile encode 7 news.txt > on-air
goodfile fade --seed 1 --snr 9 < on-air | as oslo forward 7 1
goodfile fade --seed 2 --snr 9 < on-air | as lima forward 7 1
goodfile fade --seed 3 --snr 7 < on-air | as perth forward 7 1
as studio status 7

# The second has just the blocks that are still unresolved.
as studio repeats 7 > again
goodfile encode 7 news.txt --only again > on-air
goodfile fade --seed 4 --snr 9 < on-air | as oslo forward 7 2
goodfile fade --seed 5 --snr 9 < on-air | as lima forward 7 2

as studio fetch 7 --out recovered.txt
cmp news.txt recovered.txt
as studio stations
kill $!
```

With real radios, the transmitter reads `encode`'s lines of `BLOCK FRAME`, and each receiver pipes
lines of `BLOCK FRAME CONFIDENCE` into `forward`. The block's number is in decimal, and the rest is
in hex. A bulletin may have 65,536 blocks of up to 512 bytes, which is 32 MiB. The server keeps it
in memory and on disk until the broadcaster runs `remove`.

`forward` can run unattended. While the server is away it keeps reading and keeps trying, and holds
up to 100,000 receptions, which take about 150 MB at the largest size. They're held only in memory.
It gives up only when its input has ended or it's full, and about 20 seconds then pass with nothing
confirmed. If the server is saying to try later, it first offers every block that it holds.

`forward`, `fetch` and `repeats` adapt to a slow link, with nothing to set. The bulletin above takes
36 seconds to forward at 56 kbit/s, and 29 to fetch at 128. `fetch` gives up only after about 20
seconds in which no block has arrived.

## Bad receivers
A receiver of confident noise can spoil a block's vote before the server has learned to ignore it.
The broadcaster has three commands for that:

- `recount ID` takes the vote again for each unresolved block, with all the stations and then
  without each in turn, until a pass resolves nothing. It prints a line such as
  `420 resolved, 6 left`. Run it before `repeats`, to save air time. A pass over the largest
  bulletin with five stations takes up to a minute, and the server answers others meanwhile. If it's
  cut short, run it again.
- `mute NAME` takes away a station's say in every vote. Its copies are still kept and graded, so
  `stations` shows when it has improved.
- `unmute NAME` gives its say back, even for the copies that are waiting. Neither takes a vote, so
  follow them with `recount`.

Once a receiver is repaired, `forget NAME` gives it a clean slate. Its totals and learned weights
are wiped and it's unmuted, so it's taken at its word, and `stations` doesn't list it until it's
next graded or muted. That takes no vote either. Its waiting copies stay, have their say, and are
graded into the new record when their blocks are accepted, so **old noise can get into the new
record**. To avoid that, forget it after those bulletins are complete or removed.

To shut a station out, take its line out of the keys file and start the server again. Its waiting
copies then have no say, as if it were muted, but are still kept and graded. That takes no vote, so
follow it with `recount`. With its key back it has its say again, unless it was muted.

## Limits
- **The broadcast has this program's own format** (PROTOCOL.md). Another service's would have to be
  put into src/frames.stet. With a block checksum shorter than 64 bits, the limit of 32 flips would
  have to come down too.
- **Datagrams don't expire.** This program's commands sign no change until its bulletin is
  announced. A client that ignores that rule in PROTOCOL.md can have an early request replayed.
  Whoever overhears a recount can replay its batches. That retakes those votes unasked. If a `mute`,
  `unmute` or `forget` gave up, whoever overheard its order can still have it carried out once,
  until the next of those for that station.
- **A `remove` that gave up can still be carried out** by whoever overheard it.
- **A flood of replayed recount batches can hold every station up.** Each costs the server about
  20 ms.
- **A station has to stretch a short scale of confidence itself.** The vote can't tell 1 from 15.
  Three stations that recover 92% of the blocks on the full scale recover 1% on that one.
- **A full memory may refuse a good copy.** There's no quota, so one station's noise can fill it.
  The server then refuses what would add data, such as a perfect copy of a block that has none
  waiting. A copy that resolves a block with waiting copies still gets in, whether or not their
  stations have records. That usually makes room, and so does `remove`. But a block of about 64
  bytes or less can take more than it frees. Those get in until they've used a reserve of 2% of the
  memory, which is some tens of thousands of blocks in 50 MB.
- **A forged block costs a whole broadcast.** If every block passes and the bulletin doesn't,
  nothing shows which is wrong, so they all have to be repeated. Announcing the wrong file does the
  same. One forged block in each broadcast keeps a bulletin from ever completing, and `stations`
  shows the forger as never wrong.
- **Muting doesn't stop a forger.** A muted station's copy that passes its checksum by itself, as
  heard or with flips, still resolves its block. Taking its key away does stop it.
- **A forger, even a muted one, can make an honest station look wrong,** since that station's copy
  is graded against the forged block.
- **An identical copy is the same reception, even if the one that's waiting is a muted station's.**
  Another station's copy with the same bytes and confidences is a duplicate, and then neither has a
  say.
- **A station can send eight broadcasts' copies at once,** and each gets a vote. Made-up ones from a
  station that wasn't yet discredited held three honest stations up until their fifth broadcast.
- **A stale copy is ignored even if it's perfect,** since it may have been counted before. It's
  stale once its station has sent that block from eight later broadcasts.
- **One recording is graded again under each new broadcast number,** so a station can pad its
  record.
- **Forwarding under the wrong bulletin number uses up those labels.** Forward the real copies under
  a higher broadcast number.
- **A signal ends `forward` at once,** and what it holds is lost.
- **A link of under about 3 kbit/s may be taken for a dead one.** On a distant link that loses
  datagrams, each loss takes a round trip to notice.

## How sure it is
A copy's *label* is its station, block and broadcast. A label is *stale* once its station has sent
that block from eight later broadcasts. A copy is *graded* when it's compared with the accepted
block, for its station's record.

**Proved: blocks and bulletins**
- Every block that the server accepts has the CRC-64 that PROTOCOL.md describes. For a block that
  was mended by flips, that holds because the checksum is tested again on every call.
- Blocks are given out only from a complete bulletin, and together they have the announced SHA-256.
  Until it's removed, each can be read and none changes.
- When the last block is accepted, the bulletin is complete if it has that SHA-256. If it hasn't, it
  restarts, and every block goes back on the repeat list.
- An accepted block stays so until its bulletin restarts or is removed.
- Each page of the repeat list has exactly the unresolved blocks in its range.

**Proved: votes**
- A reception that fits its bulletin is counted, unless its label is used or stale, the same copy is
  in the vote, or it can't be saved, as when memory is full.
- Once a reception has been counted, sending it again under the same label changes nothing.
- A vote has at most one copy under each label, and no two identical copies. When it ends, each of
  its copies is graded once, and no other is. A label that has left the vote never returns to it.
- In the vote that's taken when a copy arrives, each copy of an unmuted station with a key counts
  once, and each bit goes to the side with more weight. If the same vote would recover the block
  with every station at its word, the block is recovered, whatever has been learned.
- No copy is counted in a vote or a recount unless the keys file has a station's key under its name.
- A new copy pushes a waiting one out only if it's a good one under the same label, or it makes the
  waiting one's label stale.
- A copy that passes its checksum resolves its block however many bad copies came first, even under
  its own label. So does one that flips mend by itself, unless the same copy is in the vote. But
  neither does if its label is stale or has been graded, or it can't be saved.

**Proved: recounting, muting and forgetting**
- When a recount accepts a block, it grades each waiting copy once, and takes it out of the vote for
  good. A block that it doesn't recover stays as it was.
- A recount works in batches of blocks. Each reports a running total, which goes up just when the
  batch has changed something.
- The copies that are handed to a vote are the same whatever the muted or keyless stations' waiting
  copies contain. That doesn't cover which copies are duplicates (see Limits).
- Muting or unmuting changes no block, nothing that's been learned and no other station.
- Forgetting removes the station's record and unmutes it. It changes no block, no repeat list, no
  waiting copy and no other station.
- A datagram that mutes, unmutes or forgets is carried out at most once, so sending it again undoes
  nothing.

**Proved: callers and replies**
- A vote is cast only for the station that the datagram names, and only if it was signed with that
  station's key in the keys file. No two callers share a key.
- The server announces, removes, recounts, mutes, unmutes or forgets only for a datagram that asks
  for just that, signed by a broadcaster. The last three have to name a station in the keys file.
- Announcing or removing touches no other bulletin. An announcement is confirmed only if it's the
  one that the server holds.
- A change is confirmed only after the store has said that it's saved.
- A reply has only the answer and its signature, and the code that makes the answer can't read a
  key. It's never larger than its request, so the server can't amplify a flood.
- `forward` counts a reception as confirmed only on a reply that gives its outcome, which may be
  `duplicate` or `stale`. It never reports success while it still holds a reception. It takes each
  block's copies from its backlog oldest first.

**Where the proofs stop**
- They say nothing about a request that panics, or runs out of time or memory. That gets no reply.
- They begin at a datagram's bytes and the keys file's text, and take a request's body to mean
  whatever the program's reader says it does. They end at the reply that's handed to the writer.
- They take the store's word for its tables and its disk, and suppose that a tag can't be forged.
  A tag, which is a datagram's signature, shows who made it, but not when, or who sent it this time.
- For a recount, the rules on grading, restarting and keeping accepted blocks are proved for one
  block at a time. That a whole batch keeps them is only tested.
- Those about complete bulletins and good copies start from an empty server. Data that was saved by
  an earlier version is assumed to be as sound.

**Checked as it runs**
- The store also refuses any change that would accept a bad block, complete a bad bulletin, or alter
  an announcement or a complete bulletin's blocks.
- `fetch` tests the overall checksum again before it saves anything.

**Only tested**
- The format of the requests' and replies' bodies, the sockets, and that the server reads the keys
  file that it was given.
- What weight a ballot gets, the learning, and that the flips find a mend whenever there is one.
- That a recount recovers the blocks that it should: which tries it makes, in what order, and that
  each counts only the unmuted copies, once each. It's compared with a plain version that counts
  every try afresh.
- That `recount` goes on until a pass resolves nothing, even if replies are lost, and what it
  prints.
- That `mute` and `unmute` sign a second order only if their first wasn't carried out, and that
  `stations` shows who is muted.
- That `forget` exits with 0 only if the record was wiped while it ran, and wipes it at most once.
  That it works when memory is full, and what `stations` shows afterwards.
- That a command takes only the server's own reply to that request, and no forged or old one.
- That `forward` exits with 0 only if every line of its input was confirmed. That it sends each
  block's copies one at a time and outlasts an outage, and when it warns or gives up. That it offers
  every block to a full server first.
- That `forward` and `fetch` take at most about twice the time that a link needs, and give up on a
  dead one. The links are simulated, from 5 to 1,000 kbit/s, with queues, delay, jitter and loss. No
  real modem has been tried.
- That a full memory takes what resolves a block with waiting copies, with or without records. The
  longer cases are in slow/, which the gate doesn't run.
- That a command that's run before its bulletin is announced sends nothing that a stranger could
  replay to change it.
- That `remove` frees all of a bulletin's memory.
- That `repeats` joins the pages into the whole list, and the count of blocks in `status`.
- That confirmed changes survive a crash, a power failure or a full disk.
- That the largest bulletin can be recovered, and a good copy gets past two thousand bad ones. With
  memory nearly full, a bulletin of 65,536 blocks can still complete, restart or be removed.
- That the largest bulletin can be recounted, through a crash. That's slow/recount.sh, which the
  gate doesn't run.
