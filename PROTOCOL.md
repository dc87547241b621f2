# The protocol

Numbers are unsigned and big-endian. A size in brackets is in bytes.

## On the air
A bulletin is cut into at most 65,536 blocks of one size, from 1 to 512 bytes. They're numbered from
0, and the last may be shorter. Each is sent as a *frame*:

    payload  checksum[8]

The checksum is the CRC-64/XZ of `bulletin[4] block[2] payload`. The bulletin's overall checksum is
its SHA-256. Finding where a frame begins, and which block it is, is left to the radio modem.

A station gives each byte of the frame a *confidence*, from 1 for little better than a guess to 255
for sure. A byte that it didn't hear has 0. The scale needn't match other stations', since the
server learns what each station's numbers are worth. But spread them over the whole range: the vote
takes them in steps of 16, so it can't tell 1 from 15.

## Datagrams
A request is one datagram of at most 1,200 bytes, and so is its reply.

    request:  "GFQ1"  name_size[1]  name  nonce[8]  body  tag[32]
    reply:    "GFR1"  body  tag[32]

A tag is an HMAC-SHA-256, whose key is the text of the caller's key. A request's tag covers all that
comes before it. A reply's covers all that comes before it, followed by the SHA-256 of the whole
request. Use a random nonce, so that an old reply can't pass for a new one. Nothing is encrypted.

- A datagram with an unknown name or a wrong tag gets no reply.
- Any request is safe to repeat, so send it again if no reply comes. With many under way, wait until
  a later one has been answered or all has gone quiet, or the repeats can clog a slow link.
- Don't send `D` or `F` until `S` has shown that the bulletin was announced. A datagram never
  expires, so whoever overheard one that came too early could make it take effect later.
- A change is on disk before it's confirmed.
- A reply is never larger than its request. A body may end with any number of zeros, so pad `R`,
  `S`, `G`, `T`, `U` and `C` to 1,025 bytes.

## Requests
A body begins with one ASCII letter.

| To | Who | Request | Reply |
|-|-|-|-|
| announce a bulletin | broadcaster | `A bulletin[4] size[4] block_size[2] sha256[32]` | `d` |
| remove it | broadcaster | `D bulletin[4]` | `d` |
| forward a reception | station | `F bulletin[4] block[2] broadcast[4] n[2] frame[n] confidence[n]` | `f outcome[1]` |
| list repeats | either | `R bulletin[4] first[2]` | `r`, and `block[2]` for each unresolved block among the 512 from `first` |
| get the status | either | `S bulletin[4]` | `s size[4] block_size[2] sha256[32] phase[1] restarts[4] accepted_blocks[4]` |
| get a block of a complete bulletin | either | `G bulletin[4] block[2]` | `g payload` |
| list graded stations | either | `T name_size[1] name`, with an empty name at first | `t`, and `name_size[1] name copies[8] bits[8] wrong_bits[8]` for up to 16 stations after that name |
| list muted stations | either | `U name_size[1] name`, with an empty name at first | `u`, and `name_size[1] name` for up to 16 muted stations after that name |
| recount a batch of blocks | broadcaster | `C bulletin[4] first[4]` | `c resolved[4] outcome[1] next[4] left[4] recounted[8]` |
| get a station's serial number | broadcaster | `Q name_size[1] name` | `m muted[1] serial[8]` |
| mute or unmute it | broadcaster | `M name_size[1] name muted[1] serial[8]` | `m muted[1] serial[8]`, as they are afterwards |
| forget it | broadcaster | `W name_size[1] name serial[8]` | `w done[1] serial[8]` |

The phase is 1 while blocks are being collected, and 2 once the bulletin is complete. `restarts`
counts the failures of the overall checksum. Each puts every block back on the repeat list, so read
the list again if it changes between the first page and the last.

| Outcome | | Meaning |
|-|-|-|
| 1 | resolved | The block has just been accepted. |
| 2 | waiting | The block needs more copies. |
| 3 | late | The block had already been accepted. The copy was graded. |
| 4 | completed | That was the last block, and the overall checksum passed. |
| 5 | restarted | That was the last block, and the overall checksum failed. |
| 6 | duplicate | The reception, or another under its label, had been counted before. |
| 7 | stale | The station has sent this block from eight later broadcasts, so this one is ignored. |

A reception's *label* is its station, block and broadcast, and each label has one vote. But while a
copy is waiting, a later one under its label takes its place if it passes its checksum by itself, as
heard or with flips. That resolves the block, so a misread number doesn't shut out the real one.

Any request may get `x reason[1]` instead:

| Reason | Meaning |
|-|-|
| 1 | The body can't be read, or a number in it is out of range. |
| 2 | The change may not have been saved, as when the disk or memory is full. Send it again later. |
| 3 | Another bulletin has that number. |
| 4 | The caller's role doesn't allow that. |
| 5 | The bulletin hasn't been announced. |
| 6 | The bulletin has no such block. |
| 7 | The frame isn't the size that was announced. |
| 8 | The bulletin isn't complete yet. |
| 9 | The bulletin has been removed. |
| 10 | The request needs more padding. |
| 11 | The server has no station's key under that name. |

## Recounting
The client drives a recount, one short batch at a time. `C` tries the unresolved blocks in rising
order from `first`, until it has been through about 128 copies. `first` is at most 65,536, which
tries nothing.

| Field | Meaning |
|-|-|
| `resolved` | How many blocks this batch resolved. |
| `outcome` | 2 if it resolved none, and otherwise 1, 4 or 5 for the last that it did. |
| `next` | The next batch's `first`, or 65,536 at the end of a pass or if the bulletin was already complete. |
| `left` | The length of the repeat list. |
| `recounted` | How many blocks all of this bulletin's recounts have ever resolved. |

1. Send `C` with 65,536, to read `recounted`. Send no other until that has succeeded, since one that
   came before the announcement could be replayed after it.
2. Make a pass: send `C` with 0, and then with each `next`. Stop at an outcome of 4 or 5.
3. Make another if `recounted` has changed since before the pass. Don't go by `resolved`: if a reply
   is lost, the retry doesn't report what the first try resolved.

## Muting
`muted` is 1 or 0. Each station has a *serial number*, which begins at 0. `M` is carried out only if
it has the station's present number, and then adds 1 to it, even if the station was already in that
state. Any other `M` changes nothing, so none is carried out twice.

Send `Q`, and then `M` with the number that it gave. Never guess a number, since whoever overheard
that could make it take effect later. If the reply to `M` isn't the state that you asked for:
- A number that's 1 above yours means that an opposite order came first, and yours wasn't carried
  out. Send `M` with the new number.
- A higher one means that a later order has overruled yours. Leave it so.

## Forgetting
`W` wipes a station's totals and learned weights, and unmutes it. Its waiting copies stay, and no
vote is taken. It goes by the same serial number as `M`: it's carried out only if it has the present
one, and then adds 1 to it, even if there was nothing to forget. The number is never reset. To the
sender of an `M`, it looks like an order to unmute.

Send `Q`, and then `W` with the number that it gave, never a guess. The reply has the station's
number as it is afterwards, and `done`:
- 1 means that the station has been forgotten under your number or a later one, by this datagram or
  another. Stop there, even if it has been graded or muted since.
- 0 means that it hasn't, as when an `M` took your number first. Send `W` with the new number.
