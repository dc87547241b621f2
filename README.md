# Good File From Bad Copies

A UDP server that recovers a shortwave bulletin from damaged copies. Listening stations forward each
block as they heard it, with a confidence for each byte. The server takes a weighted vote on every
bit, looks for flips among the 32 least certain bits that make the block's checksum pass, and
learns from each accepted block how far to believe each station. It gives out the bulletin, or the
list of blocks to repeat.

The same program has commands for the broadcaster and the stations, and a simulated fading channel.
`goodfile --help` lists them, and PROTOCOL.md has what's needed to write a client of your own.

## Try it
Build it with `stet build -o goodfile`, and put that on your PATH. Then, in an empty folder:

```sh
# Each caller has a key of its own, and the server has them all.
new_key() { echo "$1 $2 $(od -An -N16 -tx1 /dev/urandom | tr -d ' ')" > $2.key; }
new_key broadcaster studio
for name in oslo lima perth; do new_key station $name; done
cat *.key > keys
goodfile serve --listen 127.0.0.1:7411 --keys keys --data data &

as() { name=$1; shift; goodfile "$@" --server 127.0.0.1:7411 --key $name.key; }

# The first broadcast of bulletin 7. No station hears a single block correctly.
seq 20000 > news.txt
as studio announce 7 news.txt
goodfile encode 7 news.txt > on-air
goodfile fade --seed 1 --snr 9 < on-air | as oslo forward 7 1
goodfile fade --seed 2 --snr 9 < on-air | as lima forward 7 1
goodfile fade --seed 3 --snr 7 < on-air | as perth forward 7 1
as studio status 7

# The second has just the blocks that are still unresolved.
as studio repeats 7 > again
goodfile encode 7 news.txt --only again > on-air
goodfile fade --seed 4 --snr 9 < on-air | as oslo forward 7 2
goodfile fade --seed 5 --snr 9 < on-air | as lima forward 7 2

as studio fetch 7 --out recovered.txt
cmp news.txt recovered.txt
as studio stations
kill $!
```

With real radios, the transmitter reads `encode`'s lines of `BLOCK FRAME`, and each receiver pipes
lines of `BLOCK FRAME CONFIDENCE` into `forward`. The block's number is in decimal, and the rest is
in hex. A bulletin may have 65,536 blocks of up to 512 bytes, which is 32 MiB. The server keeps it
in memory and on disk until the broadcaster runs `remove`.

## How sure it is
**Proved**
- Every block that the server accepts passes its checksum. For a block that was mended by flips,
  that holds because the checksum is tested again on every call.
- A bulletin is marked complete only when it passes the test of its overall checksum, and no block
  is given out before that.
- Once a station's reception of a block from one broadcast has been counted, sending it again
  changes nothing, whatever has been forwarded in between. No two copies in a block's vote are
  identical.
- A copy that passes its checksum resolves its block whenever it's counted, however many bad copies
  came first. No reception undoes an accepted block, unless the overall checksum then fails.
- Each page of the repeat list has exactly the unresolved blocks in its range.
- A reply is never larger than its request, so the server can't amplify a flood.

**Checked as it runs**
- A complete bulletin's blocks never change.
- `fetch` tests the overall checksum again before it saves anything.

**Only tested**
- That the two checksums are worked out as PROTOCOL.md says, and the format of the datagrams.
- The vote, the learning, and that the flips find a mend whenever there is one.
- That nobody can vote in another station's name, or act outside their role.
- That `repeats` joins the pages into the whole list.
- That confirmed changes survive a crash, a power failure or a full disk.
