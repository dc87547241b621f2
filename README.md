# Good File From Bad Copies

A shortwave service broadcasts a file, called a *bulletin*, in numbered blocks that each have a
checksum. Every listening station hears different errors. This program is a UDP server that combines
their damaged copies, and so recovers blocks that no station heard correctly. It gives the
broadcaster the list of blocks to repeat, and in the end the whole bulletin.

The same program has the commands for the broadcaster and the stations, and a simulated radio
channel to try them on. `goodfile --help` lists them, and PROTOCOL.md has what you need to write a
client of your own.

## Try it
Build it with `stet build -o goodfile`, and put that on your PATH. Then run this in an empty folder:

```sh
# Each caller has a key of its own, and the server has them all.
new_key() { echo "$1 $2 $(od -An -N16 -tx1 /dev/urandom | tr -d ' ')" > $2.key; }
new_key broadcaster studio
for name in oslo lima perth; do new_key station $name; done
cat *.key > keys
goodfile serve --listen 127.0.0.1:7411 --keys keys --data data &

as() { name=$1; shift; goodfile "$@" --server 127.0.0.1:7411 --key $name.key; }

# The first broadcast of bulletin 7. No station hears a single block correctly.
seq 20000 > news.txt
as studio announce 7 news.txt
goodfile encode 7 news.txt > on-air
goodfile fade --seed 1 --snr 9 < on-air | as oslo forward 7 1
goodfile fade --seed 2 --snr 9 < on-air | as lima forward 7 1
goodfile fade --seed 3 --snr 7 < on-air | as perth forward 7 1
as studio status 7

# The second has just the blocks that are still unresolved.
as studio repeats 7 > again
goodfile encode 7 news.txt --only again > on-air
goodfile fade --seed 4 --snr 9 < on-air | as oslo forward 7 2
goodfile fade --seed 5 --snr 9 < on-air | as lima forward 7 2

as studio fetch 7 --out recovered.txt
cmp news.txt recovered.txt
as studio stations
kill $!
```

The server begins with three notices, which are expected (see Running the server). `status` says
`collecting: 413 of 426 blocks` after the first broadcast. After the second, `cmp` finds no
difference, and `stations` says how often each station was wrong.

## How it works
A station forwards its *copy* of each block as it heard it, with a confidence for each byte. The
server takes a weighted vote on every bit, and then looks for flips among the 32 least certain bits
that make the block's checksum pass. If it passes, the block is accepted, or *resolved*. If not, its
copies *wait* for more.

Each copy of an accepted block is *graded*, which means that it's compared with that block. The
result goes into its station's *record*, which decides the station's weight in later votes. A
station with no record is *taken at its word*, so its weight comes from its own confidences.

A copy's *label* is its station, block and broadcast, and each label gets one vote. So give each
pass over the blocks a higher broadcast number. A label is *stale* once its station has sent that
block from eight later broadcasts, and its copy then leaves the vote. `forward` prints how many of
its copies had each outcome:

| Outcome | Meaning |
|-|-|
| resolved | The copy's block has just been accepted. |
| waiting | The block needs more copies. |
| late | The block had already been accepted. The copy was still graded. |
| completed | That was the last block, and the bulletin's overall checksum passed. |
| restarted | That was the last block, but the overall checksum failed, so every block has to be repeated. |
| duplicate | The copy, or another under its label, had been counted before. |
| stale | The copy's label is stale, so it was ignored. |

## Using real radios
The transmitter reads `encode`'s lines of `BLOCK FRAME`, where a *frame* is a block with its
checksum. Each receiver pipes lines of `BLOCK FRAME CONFIDENCE`, called *receptions*, into
`forward`. The block's number is in decimal, and the rest is in hex. A bulletin may have 65,536
blocks of up to 512 bytes, which is 32 MiB.

`forward` can run unattended. While the server is away or says to try later, it keeps reading and
keeps trying. It holds up to 100,000 receptions in memory, which take about 150 MB at the largest
size, and then stops reading until there's room. It gives up only when its input has ended or it's
full, and about 20 seconds then pass with nothing confirmed. If the server is saying to try later,
it first offers every block that it holds.

`forward`, `fetch` and `repeats` adapt to a slow link, with nothing to set. The bulletin above takes
36 seconds to forward at 56 kbit/s, and 29 to fetch at 128. `fetch` gives up after about 20 seconds
in which no block has arrived, and saves nothing. Any other command gives up after about 20 seconds
without a reply, and can be run again.

## Running the server
The keys file has a line of `ROLE NAME KEY` for each caller, and is read at startup. The role is
`broadcaster` or `station`. A name has up to 32 of a-z, 0-9, - and _, and a key has at least 16
bytes. SIGTERM stops the server.

### The notices at its first start
- `app: WARNING: the data folder has no store` and `journal: state wasn't in data` both say that the
  server is starting empty. At any later start, they mean that `--data` is wrong or the data is
  gone. Once the data exists, set the environment variable `DATA_THERE=1`, and the server will
  refuse to start without it.
- `backup: the server doesn't know of any backup` comes at every start. Nothing is wrong, but losing
  the machine would lose the bulletins and the stations' records. You can copy the data folder while
  the server is stopped. Set `BACKUP_SENT=none` to turn the notice off.

### Memory
The server's *store* keeps each bulletin and its waiting copies in memory and on disk, until the
broadcaster runs `remove`. The environment variable `STET_MEMORY` sets its limit, as in
`STET_MEMORY=2G goodfile serve …`. Otherwise the limit is the container's, or the machine's whole
memory. At 75% of the limit the memory is *full*, and stations are told to try later. To make room,
remove a bulletin, or start the server again with a higher limit.

### Exit codes
| Code | Meaning |
|-|-|
| 0 | The command succeeded, or the server was told to stop. For `forward`, every line was confirmed. |
| 1 | Something failed that has no code of its own. The server may have refused or been silent, or `forward` may have skipped a bad line. |
| 2 | An argument, an environment variable or the server's keys file is wrong. |
| 3 | Another server is using the data folder. |
| 4 | The server's data is damaged. |

## Bad receivers
A receiver of confident noise can spoil a block's vote before the server has learned to ignore it.
The broadcaster has three commands for that:

- `recount ID` takes the vote again for each unresolved block, with all the stations and then
  without each in turn, until a pass resolves nothing. It prints a line such as
  `420 resolved, 6 left`, and adds `, completed` or `, restarted` if it caused that. Run it before
  `repeats`, to save air time. A pass over the largest bulletin with five stations takes up to a
  minute, and the server answers others meanwhile. If it's cut short, run it again.
- `mute NAME` takes away a station's say in every vote, even for the copies that are waiting. Its
  copies are still kept and graded, so `stations` shows when it has improved.
- `unmute NAME` gives all of that say back. Neither takes a vote, so follow them with `recount`.

Once a receiver is repaired, `forget NAME` gives it a clean slate. Its totals and learned weights
are wiped and it's unmuted, so it's taken at its word, and `stations` doesn't list it until it's
next graded or muted. That takes no vote either. Its waiting copies stay, have their say, and are
graded into the new record when their blocks are accepted, so **old noise can get into the new
record**. To avoid that, forget it after those bulletins are complete or removed.

To shut a station out, take its line out of the keys file and start the server again. Its waiting
copies then have no say, as if it were muted, but are still kept and graded. That takes no vote, so
follow it with `recount`. With its key back it has its say again, unless it was muted.

## Limits
### When you set up
- **The broadcast has this program's own format** (PROTOCOL.md). Another service's would have to be
  put into src/frames.stet. With a block checksum shorter than 64 bits, the limit of 32 flips would
  have to come down too.
- **A station has to stretch a short scale of confidence itself.** The vote can't tell 1 from 15.
  Three stations that recover 92% of the blocks on the full scale recover 1% on that one.
- **A link of under about 3 kbit/s may be taken for a dead one.** On a distant link that loses
  datagrams, each loss takes a round trip to notice.

### In everyday use
- **A full memory may refuse a good copy.** There's no quota, so one station's noise can fill it.
  The server then refuses what would add data, such as a perfect copy of a block that has none
  waiting. A copy or a recount that resolves a block with waiting copies still gets in, and that
  usually makes room. But a block of about 64 bytes or less can take more than it frees. Those get
  in until they've used a *reserve* of 2% of the memory, which is some tens of thousands of blocks
  in 50 MB.
- **A signal ends `forward` at once,** and what it holds is lost.
- **Announcing the wrong file costs a whole broadcast,** since that shows only when the overall
  checksum fails.
- **Forwarding under the wrong bulletin number uses up those labels.** Forward the real copies under
  a higher broadcast number.
- **A stale copy is ignored even if it's perfect,** since it may have been counted before.
- **An identical copy is the same reception, even if the one that's waiting is a muted station's.**
  Another station's copy with the same bytes and confidences is a duplicate, and then neither has a
  say.

### If a station is dishonest
- **A forged block costs a whole broadcast.** If every block passes and the bulletin doesn't,
  nothing shows which is wrong, so they all have to be repeated. One forged block in each broadcast
  keeps a bulletin from ever completing, and `stations` shows the forger as never wrong.
- **Muting doesn't stop a forger.** A muted station's copy that passes its checksum by itself, as
  heard or with flips, still resolves its block. Taking its key away does stop it.
- **A forger, even a muted one, can make an honest station look wrong,** since that station's copy
  is graded against the forged block.
- **A station can send eight broadcasts' copies at once,** and each gets a vote. Made-up ones from a
  station that wasn't yet discredited held three honest stations up until their fifth broadcast.
- **One recording is graded again under each new broadcast number,** once its block is accepted, so
  a station can pad its record.

### If someone overhears the datagrams
- **Datagrams don't expire.** This program's commands sign no change until its bulletin is
  announced. A client that ignores that rule in PROTOCOL.md can have an early request replayed.
- **A command that gave up can still be carried out** by whoever overheard it. That goes for a
  `remove`. It also goes for a `mute`, `unmute` or `forget`, once, until the next of those for that
  station.
- **A recount can be replayed.** That retakes its votes unasked. Each of its datagrams costs the
  server about 20 ms, so a flood of them can hold every station up.

## How sure it is
The compiler checks what's *proved* for every input, while what's *tested* has been tried on some.
`stet prove --thorough` checks the proofs, and `stet test --thorough --scripts` runs all the tests
but those in slow/.

### Proved: blocks and bulletins
- Every block that the server accepts has the CRC-64 that PROTOCOL.md describes. For a block that
  was mended by flips, that holds because the checksum is tested again on every call.
- Blocks are given out only from a complete bulletin, and together they have the announced SHA-256.
  Until it's removed, each can be read and none changes.
- When the last block is accepted, the bulletin is complete if it has that SHA-256. If it hasn't, it
  restarts, and every block goes back on the repeat list.
- An accepted block stays so until its bulletin restarts or is removed.
- Each page of the repeat list has exactly the unresolved blocks in its range.

### Proved: votes
- A reception that fits its bulletin is counted, unless its label is used or stale, the same copy is
  in the vote, or it can't be saved, as when memory is full.
- Once a reception has been counted, sending it again under the same label changes nothing.
- A vote has at most one copy under each label, and no two identical copies. When it ends, each of
  its copies is graded once, and no other is. A label that has left the vote never returns to it.
- In the vote that's taken when a copy arrives, each copy of an unmuted station with a key counts
  once, and each bit goes to the side with more weight. If the same vote would recover the block
  with every station at its word, the block is recovered, whatever has been learned.
- No copy is counted in a vote or a recount unless the keys file has a station's key under its name.
- A new copy pushes a waiting one out only if it's a good one under the same label, or it makes the
  waiting one's label stale.
- A copy that passes its checksum resolves its block however many bad copies came first, even under
  its own label. So does one that flips mend by itself, unless the same copy is in the vote. But
  neither does if its label is stale or has been graded, or it can't be saved.

### Proved: recounting, muting and forgetting
- When a recount accepts a block, it grades each waiting copy once, and takes it out of the vote for
  good. A block that it doesn't recover stays as it was.
- A recount works in batches of blocks. Each reports a running total, which goes up just when the
  batch has changed something.
- The copies that are handed to a vote are the same whatever the muted or keyless stations' waiting
  copies contain. That doesn't cover which copies are duplicates (see Limits).
- Muting or unmuting changes no block, nothing that's been learned and no other station.
- Forgetting removes the station's record and unmutes it. It changes no block, no repeat list, no
  waiting copy and no other station.
- A datagram that mutes, unmutes or forgets is carried out at most once, so sending it again undoes
  nothing.

### Proved: callers and replies
- A vote is cast only for the station that the datagram names, and only if it was signed with that
  station's key in the keys file. No two callers share a key.
- The server announces, removes, recounts, mutes, unmutes or forgets only for a datagram that asks
  for just that, signed by a broadcaster. The last three have to name a station in the keys file.
- Announcing or removing touches no other bulletin. An announcement is confirmed only if it's the
  one that the server holds.
- A change is confirmed only after the store has said that it's saved.
- A reply has only the answer and its signature, and the code that makes the answer can't read a
  key. It's never larger than its request, so the server can't amplify a flood.
- `forward` counts a reception as confirmed only on a reply that gives its outcome, which may be
  `duplicate` or `stale`. It never reports success while it still holds a reception. It takes each
  block's copies from its backlog oldest first.

### Where the proofs stop
- They say nothing about a request that panics, or runs out of time or memory. That gets no reply.
- They begin at a datagram's bytes and the keys file's text, and take a request's body to mean
  whatever the program's reader says it does. They end at the reply that's handed to the writer.
- They take the store's word for its tables and its disk, and suppose that a tag can't be forged.
  A tag, which is a datagram's signature, shows who made it, but not when, or who sent it this time.
- For a recount, the rules on grading, restarting and keeping accepted blocks are proved for one
  block at a time. That a whole batch keeps them is only tested.
- Those about complete bulletins and good copies start from an empty server. Data that was saved by
  an earlier version is assumed to be as sound.

### Checked as it runs
- The store also refuses any change that would accept a bad block, complete a bad bulletin, or alter
  an announcement or a complete bulletin's blocks.
- `fetch` tests the overall checksum again before it saves anything.

### Only tested
- Requests and replies have the format in PROTOCOL.md, and travel over real sockets. The server
  reads the keys file that it was given.
- Each copy gets the weight that its station's record calls for, and the flips find a mend whenever
  there is one.
- A recount recovers the blocks that it should. It makes its tries in the right order, and each
  counts only the unmuted copies, once each. It's compared with a plain version that counts every
  try afresh.
- `recount` goes on until a pass resolves nothing, even if replies are lost, and prints its summary.
- `mute` and `unmute` sign a second order only if their first wasn't carried out, and `stations`
  shows who is muted.
- `forget` exits with 0 only if the record was wiped while it ran, and wipes it at most once. It
  works when memory is full, and `stations` shows the result.
- A command takes only the server's own reply to that request, and no forged or old one.
- `forward` exits with 0 only if every line of its input was confirmed. It sends each block's copies
  one at a time, outlasts an outage, and warns or gives up on time. It offers every block to a full
  server before it gives up.
- `forward` and `fetch` take at most about twice the time that a link needs, and give up on a dead
  one. The links are simulated, from 5 to 1,000 kbit/s, with queues, delay, jitter and loss. No real
  modem has been tried.
- A full memory takes what resolves a block with waiting copies, whether or not their stations have
  records. The longer cases are in slow/.
- A command that's run before its bulletin is announced sends nothing that a stranger could replay
  to change it.
- `remove` frees all of a bulletin's memory.
- `repeats` joins the pages into the whole list, and `status` counts the accepted blocks.
- Confirmed changes survive a crash, a power failure or a full disk.
- The largest bulletin can be recovered, and a good copy gets past two thousand bad ones. With
  memory nearly full, a bulletin of 65,536 blocks can still complete, restart or be removed.
- The largest bulletin can be recounted, through a crash. That test is slow/recount.sh.
