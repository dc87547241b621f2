import random
import sha256
import ./ballot_boxes { BroadcastNumber }
import ./testing/samples { inverted, signal_of }

const text = "Storm warning for all northern waters."  // It makes blocks of 16, 16 and 6 bytes.

fn announced(bulletin: [u8] = text, block_size: bulletins.BlockSize = 16) -> State {
  var state = State {}
  state.announce(7, Announcement {
    size: bulletin.size,
    block_size,
    digest: sha256.sha256(bulletin),
  })

  state
}

// Receives a copy while every station that has sent the block has a key.
fn State.hear(edit self, address: Address, reception: Reception) -> Outcome {
  labels = @box(address).labels + [reception.label]
  @receive(address, reception, Set.of(labels.map(label => label.station)))
}

fn sent(number: BlockNumber) -> Frame {
  frames.encode((7, number), text.bytes.chunks(16).list()[number])
}

// A copy of just this frame, with no doubt about any byte.
fn heard(take frame: Frame, station: Name = "oslo", broadcast: BroadcastNumber = 1) -> Reception {
  Reception { label: Label { station, broadcast }, signal: signal_of(frame) }
}

// The frame, with one bit wrong in each of these bytes.
fn with_bit_errors(take frame: Frame, bytes: [Int]) -> Frame {
  for at in bytes { frame[at] ^= 1 }
  frame
}

// The frame, with all 40 bits wrong in five bytes, which is more than flips can mend.
fn burst(take frame: Frame, start: Size, station: Name) -> Reception {
  for edit byte in frame[start..start + 5] { byte = ~byte }
  heard(frame, station: station)
}

test "a block leaves the repeat list when a copy passes its checksum" {
  var state = announced()
  expect state.hear((7, 1), heard(with_bit_errors(sent(1), [20]))) == :waiting
  expect state.hear((7, 1), heard(sent(0), broadcast: 2)) == :waiting
  expect state.repeats(7, 0) == [0, 1, 2]

  expect state.hear((7, 1), heard(sent(1), broadcast: 3)) == :resolved
  expect state.hear((7, 1), heard(with_bit_errors(sent(1), [3]), broadcast: 4)) == :late
  expect state.repeats(7, 0) == [0, 2]
}

test "three damaged copies make a block that none of them had" {
  var state = announced()
  expect state.hear((7, 0), burst(sent(0), 5, "oslo")) == :waiting
  expect state.hear((7, 0), burst(sent(0), 10, "lima")) == :waiting
  expect state.hear((7, 0), burst(sent(0), 15, "perth")) == :resolved
  expect state.blocks.get((7, 0))?.frame == sent(0)
}

test "one copy is enough if its errors are in its four most doubtful bytes" {
  var state = announced(), frame = sent(0), confidence = List.filled(24, u8(200))
  for at in [3, 11, 12, 23] {
    frame[at] = ~frame[at]
    confidence[at] = u8(at)
  }

  expect state.hear((7, 0), Reception { ..heard(frame), signal: Signal { frame, confidence } })
    == :resolved
  expect state.blocks.get((7, 0))?.frame == sent(0)
}

test "two copies are enough if flips can settle the bits on which they tie" {
  var state = announced()
  expect state.hear((7, 0), heard(with_bit_errors(sent(0), [5, 6, 7, 8, 9]), "oslo")) == :waiting
  expect state.hear((7, 0), heard(with_bit_errors(sent(0), [10, 11, 12, 13, 14]), "lima"))
    == :resolved
  expect state.blocks.get((7, 0))?.frame == sent(0)
}

test "a bad copy that's forwarded again and again can't outvote the others" {
  var state = announced()
  bad = burst(sent(0), 5, "oslo")
  expect state.hear((7, 0), bad) == :waiting
  for _ in 0..5 { expect state.hear((7, 0), bad) == :duplicate }
  expect state.hear((7, 0), burst(sent(0), 10, "lima")) == :waiting
  expect state.hear((7, 0), burst(sent(0), 15, "perth")) == :resolved
}

// Each copy has one more wrong bit of its own, so no two are the same and none is enough alone.
test "in a crowd of any size, a majority of one decides and a tie doesn't" {
  var state = announced()
  wrong_copies = each(1, 2, 3, 4, 5, 20, 50)
  for index in 0..=2 * wrong_copies {
    var frame = sent(0)
    frames.flip(edit frame, 80 + index)
    station: Name = "s{index}"
    next = if index < wrong_copies { burst(frame, 5, station) } else { heard(frame, station) }
    expect state.hear((7, 0), next) == if index < 2 * wrong_copies { :waiting } else { :resolved }
  }
}

test "a good copy wins against any number of bad ones, even if it claims no confidence" {
  var state = announced()
  for at in 10..24 {
    var frame = sent(0)
    frame[at] = ~frame[at]
    expect state.hear((7, 0), burst(frame, 5, "bad-{at}")) == :waiting
  }

  var good = heard(sent(0))
  good.signal = Signal { frame: sent(0), confidence: List.filled(24, u8(0)) }
  expect state.hear((7, 0), good) == :resolved
}

// The claims say nothing about a call that panics, as one might at some size.
test "a good copy gets into a box of two thousand bad ones" {
  var state = announced(), box = BallotBox()
  for index in 0..2_000 {
    var frame = sent(2)
    frame[0] = ~frame[0]
    frame[1] = u8(index / 256)
    frame[2] = u8(index % 256)
    expect box.admit((7, 2), burst(frame, 5, "s{index}")) == :counted
  }

  state.boxes.put((7, 2), box)
  expect state.hear((7, 2), heard(sent(2))) == :resolved
  expect state.accepted_count(7, 0) == 1 and state.stations.size() == 2_001
  expect state.stations.all().values().all(record => record.totals.copies == 1)
}

// Oslo is wrong throughout, and sure of itself. Lima and Perth know where they faded.
fn vote_on_block_1(edit state: State) -> Outcome {
  _ = state.hear((7, 1), heard(inverted(sent(1)), station: "oslo"))
  _ = state.hear((7, 1), faded(sent(1), 0, "lima"))
  state.hear((7, 1), faded(sent(1), 12, "perth"))
}

// The frame, without the twelve bytes from `start`.
fn faded(take frame: Frame, start: Size, station: Name) -> Reception {
  var confidence = List.filled(frame.size, u8(200))
  for at in start..start + 12 {
    frame[at] = 0
    confidence[at] = 0
  }

  Reception { label: Label { station, broadcast: 1 }, signal: Signal { frame, confidence } }
}

test "a station that was wrong before can't spoil the next block" {
  var untaught = announced()
  expect vote_on_block_1(edit untaught) == :waiting

  // Oslo's copy is graded whether it comes before the good one or after it.
  var taught = announced()
  copies = [heard(inverted(sent(0)), station: "oslo"), heard(sent(0), station: "lima")]
  for index in each([0, 1], [1, 0]) { _ = taught.hear((7, 0), copies[index]) }
  expect vote_on_block_1(edit taught) == :resolved
}

test "honest stations that were graded against a forged block can still recover the others" {
  var state = announced()
  forged = frames.encode((7, 0), frames.payload(inverted(sent(0))))
  expect state.hear((7, 0), heard(forged, station: "cairo")) == :resolved
  for station in [Name("oslo"), "lima", "perth"] {
    for broadcast in 1..=u32(4) {
      expect state.hear((7, 0), heard(sent(0), station, broadcast)) == :late
    }
  }

  expect state.hear((7, 1), burst(sent(1), 5, "oslo")) == :waiting
  expect state.hear((7, 1), burst(sent(1), 10, "lima")) == :waiting
  expect state.hear((7, 1), burst(sent(1), 15, "perth")) == :resolved

  // That block grades them again, which is how they get their weight back.
  expect state.track_record("oslo").totals.copies == 5
}

test "a reception that's forwarded again isn't graded again" {
  var state = announced()
  copies = [burst(sent(0), 5, "oslo"), heard(sent(0), station: "lima"), burst(sent(0), 9, "perth")]
  expect copies.map(next => state.hear((7, 0), next)) == [:waiting, :resolved, :late]

  graded = state.stations.all().to_list()
  expect graded.size == 3
  for again in copies { expect state.hear((7, 0), again) == :duplicate }
  expect state.stations.all().to_list() == graded
}

table Quality | wrong_bits: u64 {
  perfect     | 0
  mendable    | 1
  hopeless    | 40
  worse       | 48
}

type TextBlock = BlockNumber where it < 3

// A label and its block. There are so few that drawn copies often share one.
data DrawnLabel { number: TextBlock, is_oslo: Bool, is_repeat: Bool }

fn DrawnLabel.station(self) -> Name {
  if @is_oslo { "oslo" } else { "lima" }
}

// Each label has its own confidences. The bad copies share 40 errors, so no vote can mend them.
fn copy_under(label: DrawnLabel, quality: Quality) -> Reception {
  broadcast = u32(if label.is_repeat { 2 } else { 1 })
  var frame = sent(label.number)
  for bit in 0..Int(quality.wrong_bits) { frames.flip(edit frame, 40 + bit) }
  var confidence = List.filled(frame.size, u8(broadcast) + if label.is_oslo { 200 } else { 210 })
  if quality is :mendable { confidence[5] = 1 }
  signal = Signal { frame, confidence }
  Reception { label: Label { station: label.station(), broadcast }, signal }
}

// A plain account of which copies count, and which are graded.
data Model {
  is_right: Bool,
  used: List<DrawnLabel> = [],
  waiting: List<(DrawnLabel, Quality)> = [],
  graded: List<(DrawnLabel, Quality)> = [],
  accepted: Set<BlockNumber> = Set(),
}

fn Model.receive(edit self, label: DrawnLabel, quality: Quality) -> Outcome {
  is_good = quality is :perfect | :mendable
  if @used.has(label) {
    at = @waiting.find_where(((other, _)) => other == label) else return :duplicate
    if not is_good { return :duplicate }
    _ = @waiting.remove(at)
  }

  @used.push(label)
  @waiting.push((label, quality))
  if not is_good and not @accepted.has(label.number) { return :waiting }

  @graded.append(@waiting.filter(((other, _)) => other.number == label.number))
  @waiting.retain(((other, _)) => other.number != label.number)
  if not @accepted.add(label.number) { return :late }
  if @accepted.size < 3 { return :resolved }
  if @is_right { return :completed }
  @accepted = Set()
  :restarted
}

test "a good copy beats a bad one that's waiting under its label, and no label is graded twice" (
  is_right: Bool,
  copies: List<(DrawnLabel, Quality)>,
) {
  var state = announced(if is_right { text } else { text.upper_ascii() })
  var model = Model { is_right }
  for (label, quality) in copies + copies {
    expect state.hear((7, label.number), copy_under(label, quality))
      == model.receive(label, quality)
  }

  expect Set.of(model.graded.map(((label, _)) => label)).size == model.graded.size
  for station in [Name("oslo"), "lima"] {
    graded = model.graded.filter(((label, _)) => label.station() == station)
    totals = state.track_record(station).totals
    expect totals.copies == graded.size
    expect totals.wrong == graded.sum(((_, quality)) => quality.wrong_bits)
  }
}

fn State.set_muted(edit self, station: Name, mutes: Bool) {
  order = Order { mutes, serial: @muting(station).serial }
  expect @order_muting(station, order).is_muted == mutes
}

test "a muted station has no say, whether its copy came before or after the muting" {
  var state = announced()
  is_muted_first = each(true, false)
  state.set_muted("oslo", is_muted_first)
  expect state.hear((7, 1), heard(inverted(sent(1)))) == :waiting
  state.set_muted("oslo", true)
  expect state.hear((7, 1), faded(sent(1), 0, "lima")) == :waiting
  expect state.hear((7, 1), faded(sent(1), 12, "perth")) == :resolved
  expect state.track_record("oslo").totals == trust.Totals { copies: 1, bits: 192, wrong: 192 }
}

test "a muted station has no say when the stations are taken at their word" {
  var state = announced()
  expect state.hear((7, 0), heard(sent(0))) == :resolved
  for station in [Name("lima"), "perth"] {
    for broadcast in 1..=u32(4) {
      wrong = faded(inverted(sent(0)), 0, station)
      _ = state.hear((7, 0), Reception { ..wrong, label: Label { station, broadcast } })
    }

    expect state.ballots_of([faded(sent(1), 0, station)], :learned)[0].weights
      .all(weight => weight == 0)
  }

  state.set_muted("oslo", true)
  expect vote_on_block_1(edit state) == :resolved
}

test "a waiting copy has its say again once its station is unmuted" {
  var state = announced()
  state.set_muted("oslo", true)
  expect state.hear((7, 0), burst(sent(0), 5, "oslo")) == :waiting
  expect state.hear((7, 0), burst(sent(0), 10, "lima")) == :waiting
  stays_muted = each(true, false)
  state.set_muted("oslo", stays_muted)
  expect state.hear((7, 0), burst(sent(0), 15, "perth"))
    == if stays_muted { :waiting } else { :resolved }
}

test "a muted station's copies are duplicate or stale as before" {
  var state = announced()
  state.set_muted("oslo", true)
  for broadcast in 2..=u32(9) {
    expect state.hear((7, 0), heard(with_bit_errors(sent(0), [9 + broadcast]), "oslo", broadcast))
      == :waiting
  }

  expect state.hear((7, 0), heard(with_bit_errors(sent(0), [20]), "oslo", 1)) == :stale
  expect state.hear((7, 0), heard(with_bit_errors(sent(0), [20]), "oslo", 2)) == :duplicate
  expect state.hear((7, 0), heard(with_bit_errors(sent(0), [11]), "lima")) == :duplicate
}

test "a muted station's good copy still resolves its block" {
  var state = announced()
  state.set_muted("oslo", true)
  label = DrawnLabel { number: 0, is_oslo: true, is_repeat: false }
  expect state.hear((7, 0), copy_under(label, each(:perfect, :mendable))) == :resolved
}

test "no order is carried out twice, whatever has come in between" (wishes: List<Bool>) {
  var state = State {}, orders = List<Order>()
  for mutes in wishes {
    orders.push(Order { mutes, serial: state.muting("oslo").serial })
    for order in reverse orders { expect state.order_muting("oslo", order).is_muted == mutes }
  }

  expect state.muting("lima") == Muting {}
}

test "the stations come in pages, by name" {
  var state = announced()
  for index in reverse 10..30 { _ = state.hear((7, 0), heard(sent(0), station: "s{index}")) }

  expect state.standings(none).map(row => row.name) == List.filled_by(16, i => Name("s{10 + i}"))
  expect state.standings("s27").map(row => row.name) == ["s28", "s29"]
}

test "the muted stations come in pages, however many unmuted ones lie between" {
  var state = State {}
  for index in reverse 10..50 { state.set_muted("s{index}", index >= 30) }
  expect state.muted_stations(none) == List.filled_by(16, i => Name("s{30 + i}"))
  expect state.muted_stations("s47") == ["s48", "s49"]
}

test "a reception has to fit its bulletin" {
  var state = announced()
  expect state.hear((8, 0), heard(sent(0))) fails Refusal.no_such_bulletin
  expect state.hear((7, 3), heard(sent(0))) fails Refusal.no_such_block
  expect state.hear((7, 2), heard(sent(0))) fails Refusal.wrong_size
  expect state.hear((7, 2), heard(sent(2))) == :resolved
}

test "no block is given out until the whole bulletin has passed" {
  var state = announced()
  for number in [2, 0] {
    expect state.hear((7, u16(number)), heard(sent(u16(number)))) == :resolved
  }

  expect state.payload((7, 0)) fails Refusal.incomplete
  expect state.status(7).accepted_blocks == 2

  expect state.hear((7, 1), heard(sent(1))) == :completed
  expect concat([state.payload((7, 0)), state.payload((7, 1)), state.payload((7, 2))]) == text
  expect state.payload((7, 3)) fails Refusal.no_such_block
  expect state.repeats(7, 0).is_empty()
}

test "a wrong block that passes its own checksum makes the bulletin start again" {
  var state = announced()
  state.announce(8, Announcement { size: 2, block_size: 1, digest: sha256.sha256("ab") })
  expect state.hear((8, 0), heard(frames.encode((8, 0), "a"))) == :resolved

  forged = heard(frames.encode((7, 0), "Calm weather in "))
  expect state.hear((7, 0), forged) == :resolved
  expect state.hear((7, 1), heard(sent(1))) == :resolved
  expect state.hear((7, 2), heard(sent(2))) == :restarted
  expect state.payload((7, 0)) fails Refusal.incomplete
  expect state.repeats(7, 0) == [0, 1, 2] and state.status(7).restarts == 1
  expect state.repeats(8, 0) == [1]

  expect state.hear((7, 0), forged) == :duplicate
  for number in 0..u16(3) {
    _ = state.hear((7, number), heard(sent(number), broadcast: 2))
  }

  expect state.payload((7, 0)) == "Storm warning fo"
}

test "a block from before a restart doesn't count in any later round" {
  var state = announced(text.upper_ascii())
  for broadcast in 1..=u32(3) {
    for number in 0..u16(3) {
      expect state.status(7).accepted_blocks == number and state.repeats(7, 0).size == 3 - number
      outcome = state.hear((7, number), heard(sent(number), broadcast: broadcast))
      expect outcome == if number < 2 { :resolved } else { :restarted }
    }
  }

  expect state.hear((7, 0), burst(sent(0), 5, "lima")) == :waiting
  expect not state.stations.has("lima") and state.status(7).restarts == 3
}

test "the last block completes a bulletin of any size, in any order" {
  (size, block_size) = each((1, 1), (1, 512), (512, 512), (513, 512), (300, 1), (1_000, 7))
  bulletin = List.filled_by(size, at => u8.wrap(at * 7))
  var state = announced(bulletin, block_size)
  payloads = bulletin.chunks(block_size).list()
  var order = List.filled_by(payloads.size, number => u16(number)), rng = random.new(1)
  rng.shuffle(edit order)
  for done, number in order {
    expect state.payload((7, number)) fails Refusal.incomplete
    outcome = state.hear((7, number), heard(frames.encode((7, number), payloads[number])))
    expect outcome == if done + 1 < order.size { :resolved } else { :completed }
  }

  expect order.sorted().map(number => state.payload((7, number))).join([]) == bulletin
}

test "removing a bulletin frees its rows, but not its number or what was learned" {
  var state = announced()
  state.announce(8, Announcement { size: 2, block_size: 1, digest: sha256.sha256("ab") })
  expect state.hear((8, 0), heard(frames.encode((8, 0), "a"))) == :resolved
  expect state.hear((7, 0), heard(sent(0), station: "lima")) == :resolved
  expect state.hear((7, 1), burst(sent(1), 5, "lima")) == :waiting
  announcement = state.bulletin(7).announcement

  for _ in 0..2 { expect not state.remove_batch(7) }
  expect state.blocks.all().keys() == [(8, 0)] and state.boxes.all().keys() == [(8, 0)]
  expect state.stations.has("lima")
  expect state.announce(7, announcement) fails Refusal.removed
  expect state.hear((7, 1), heard(sent(1))) fails Refusal.removed
  expect state.repeats(7, 0) fails Refusal.removed
  expect state.remove_batch(9) fails Refusal.no_such_bulletin
}

test "a large bulletin is closed at once, and removed in batches" {
  var state = announced("a".repeat(600), block_size: 1)
  for number in 0..u16(600) {
    _ = state.hear((7, number), heard(frames.encode((7, number), "a")))
  }

  expect state.payload((7, 599)) == "a"

  expect state.remove_batch(7)
  expect state.payload((7, 599)) fails Refusal.removed
  expect state.remove_batch(7)
  expect not state.remove_batch(7)
  expect state.blocks.size() == 0 and state.boxes.size() == 0
}

test "the pages of the longest repeat list cover every block once" {
  state = announced(List.filled(65_536, u8(0)), block_size: 1)
  var listed = List<BlockNumber>()
  for first in 0..65_536 by repeats_per_page { listed.append(state.repeats(7, u16(first))) }
  expect listed == List.filled_by(65_536, number => u16(number))
  expect state.repeats(7, 65_535) == [65_535]
  expect announced().repeats(7, 3).is_empty()
}

// Returns whether the rules allow an edit, which may be one that no request makes.
fn is_allowed(before: State, make_edit: fn(edit State) fails Refusal) -> Bool {
  var after = copy before, tx = saved_state.fake_tx("", Moment.epoch())
  make_edit(edit after)
  saved_state.run_rules(before, after, edit tx)
  tx.broken_rule is none
}

test "the store refuses a block that fails its checksum" {
  expect is_allowed(announced(), state => state.blocks.put((7, 0), Block { frame: sent(0) }))
  expect not is_allowed(announced(), state => state.blocks.put((7, 1), Block { frame: sent(0) }))
}

test "the store refuses a complete bulletin with a wrong block" {
  forged = Block { frame: frames.encode((7, 0), "Calm weather in ") }
  var before = announced()
  for number in 0..3 {
    before.blocks.put((7, u16(number)), Block { frame: sent(u16(number)) })
  }

  complete = Bulletin { ..before.bulletin(7), phase: :complete }

  expect is_allowed(before, state => state.bulletins.put(7, complete))
  expect not is_allowed(before, state => {
    state.blocks.put((7, 0), forged)
    state.bulletins.put(7, complete)
  })

  before.bulletins.put(7, complete)
  expect not is_allowed(before, state => state.blocks.put((7, 0), forged))
}

// ## Recounting

// The stations are muted while their copies arrive, so that no vote among them is taken.
fn State.hold(edit self, copies: [(BlockNumber, Reception)]) {
  for listener in Listener.all { @set_muted(Name(listener.name), true) }
  for (number, reception) in copies {
    expect @hear((7, number), reception) is :waiting | :duplicate
  }

  for listener in Listener.all { @set_muted(Name(listener.name), false) }
}

// Copies of block 0 from three broadcasts, which are enough together and not apart.
fn three_bursts(frame: Frame, station: Name) -> List<(BlockNumber, Reception)> {
  List.filled_by(3, index => {
    label = Label { station, broadcast: u32(index) }
    (u16(0), Reception { ..burst(frame, 5 + 5 * index, station), label })
  })
}

test "a recount leaves out a station with all its copies, in order of name, and grades them all" {
  var state = announced()
  forged = frames.encode((7, 0), frames.payload(inverted(sent(0))))
  forger = each(Name("lima"), "perth")
  groups = [three_bursts(sent(0), "oslo"), three_bursts(forged, forger)]
  state.hold(each(groups[0] + groups[1], groups[1] + groups[0]))

  expect state.recount_block((7, 0), listeners) == :resolved
  expect state.blocks.get((7, 0))?.frame == if forger == "lima" { sent(0) } else { forged }
  expect state.recount_block((7, 0), listeners) is none
  expect state.standings(none).map(row => row.totals.copies) == [3, 3]
}

test "a recount tries all the stations before it leaves any out" {
  var state = announced()
  forged = frames.encode((7, 0), "Calm weather in ")
  doubtful = three_bursts(forged, "perth").map(((number, reception)) => {
    signal = Signal { ..reception.signal, confidence: List.filled(24, u8(1)) }
    (number, Reception { ..reception, signal })
  })

  state.hold(doubtful + three_bursts(sent(0), "oslo"))
  expect state.recount_block((7, 0), listeners) == :resolved
  expect state.blocks.get((7, 0))?.frame == sent(0)
}

type Listener = lima | oslo | perth | quito
type Fault = all_wrong | burst | fade | forgery
type Spot = Int where 0 <= it <= 9
type Broadcast = BroadcastNumber where it < 3

const listeners = Set.of(Listener.all.map(listener => Name(listener.name)))

data BadCopy { number: TextBlock, listener: Listener, broadcast: Broadcast, fault: Fault, at: Spot }

fn BadCopy.reception(self) -> Reception {
  var frame = sent(@number)
  if @fault is :all_wrong { frame = inverted(frame) }
  if @fault is :forgery {
    frame = frames.encode((7, @number), frames.payload(inverted(frame)))
  }

  var confidence = List.filled(frame.size, u8(if @fault is :fade { 90 } else { 255 }))
  for at in @at..@at + 5 {
    frame[at] = ~frame[at]
    if @fault is :fade | :forgery { confidence[at] = 20 }
  }

  label = Label { station: Name(@listener.name), broadcast: @broadcast }
  Reception { label, signal: Signal { frame, confidence } }
}

// Each block also gets two copies that are enough by themselves, which drawn ones seldom are.
fn holding(copies: [BadCopy], muted: [Listener], is_right: Bool = true) -> State {
  var state = announced(if is_right { text } else { text.upper_ascii() }), all = copy copies
  for number in 0..u16(3) {
    all.push(BadCopy { number, listener: :lima, broadcast: 2, fault: :fade, at: 2 })
    all.push(BadCopy { number, listener: :perth, broadcast: 2, fault: :fade, at: 8 })
  }

  state.hold(all.map(bad => (BlockNumber(bad.number), bad.reception())))
  for listener in muted { state.set_muted(Name(listener.name), true) }
  state
}

// The tries for one block, each counted from nothing.
fn State.plain_verdict(self, address: Address) -> Frame? {
  voters = @box(address).voters.filter(voter => not @muting(voter.label.station).is_muted)
  for left_out in ["nobody", "lima", "oslo", "perth", "quito"] {
    for is_learned in [true, false] {
      ballots = voters.filter(voter => voter.label.station != left_out).map(voter => {
        record = if is_learned { @track_record(voter.label.station) } else { TrackRecord {} }
        record.ballot(voter.signal)
      })

      guess = vote.count(ballots, sent(address.1).size)
      if flips.mend(address, guess) is some(frame) { return frame }
    }
  }

  none
}

test "a recount decides a block as a plain count of each try would" (
  copies: List<BadCopy>,
  muted: Listener?,
) {
  var state = holding(copies, Listener.all.filter(listener => listener == muted))
  for number in 0..u16(3) {
    verdict = state.plain_verdict((7, number))
    expect (state.recount_block((7, number), listeners) is none) == (verdict is none)
    expect state.blocks.get((7, number))?.frame == verdict
  }
}

// Returns how many blocks the passes resolved.
fn State.recount(edit self) -> Int {
  var resolved = 0
  loop {
    before = resolved
    var next: Position = 0
    while next != end_of_pass {
      batch = @recount_batch(7, next, listeners)
      expect batch.left == @repeats(7, 0).size
      resolved += batch.resolved
      next = batch.next
    }

    if resolved == before { return resolved }
  }
}

fn State.waiting_count(self) -> Int { @boxes.all().values().sum(box => box.voters.size) }

test "a recount grades each copy that it takes out once, and a second one changes nothing" (
  copies: List<BadCopy>,
  muted: Listener?,
  is_right: Bool,
) {
  var state = holding(copies, Listener.all.filter(listener => listener == muted), is_right)
  waiting = state.waiting_count()
  expect state.recount() == state.bulletin(7).recounted
  expect state.standings(none).sum(row => Int(row.totals.copies)) == waiting - state.waiting_count()

  before = copy state
  expect state.recount() == 0
  expect state.bulletin(7) == before.bulletin(7)
  expect state.blocks.all().to_list() == before.blocks.all().to_list()
  expect state.stations.all().to_list() == before.stations.all().to_list()
  expect state.boxes.all().to_list() == before.boxes.all().to_list()
}

test "a recount comes out as if a muted station had sent nothing" (copies: List<BadCopy>) {
  // Quito's come last, so that none makes a duplicate of another station's.
  others = copies.filter(bad => bad.listener is not :quito)
  var with_quito = holding(others, []), without_quito = holding(others, [])
  with_quito.hold(copies.map(bad => {
    (BlockNumber(bad.number), BadCopy { ..bad, listener: :quito, at: 9 - bad.at }.reception())
  }))

  with_quito.set_muted("quito", true)
  expect with_quito.recount() == without_quito.recount()
  expect with_quito.blocks.all().to_list() == without_quito.blocks.all().to_list()
}

test "votes and recounts come out the same whether a station is muted or has no key" (
  copies: List<BadCopy>,
  later: List<BadCopy>,
  silenced: Listener,
) {
  keyed = listeners.difference(Set.of([Name(silenced.name)]))
  var muted = holding(copies, [silenced]), keyless = holding(copies, [])
  for bad in later.filter(bad => bad.listener != silenced) {
    expect keyless.receive((7, bad.number), bad.reception(), keyed)
      == muted.hear((7, bad.number), bad.reception())
  }

  expect keyless.recount_batch(7, 0, keyed) == muted.recount_batch(7, 0, listeners)
  expect keyless.blocks.all().to_list() == muted.blocks.all().to_list()
  expect keyless.stations.all().to_list() == muted.stations.all().to_list()
  expect keyless.muted_stations(none).is_empty()
}

test "a batch ends after 128 copies, and the next carries on to the last block" {
  var state = announced("a".repeat(65_536), block_size: 1)
  for number in List.filled_by(99, n => u16(n)) + [u16(65_535)] {
    frame = frames.encode((7, number), "a")
    state.hold([
      (number, heard(with_bit_errors(frame, [5]), "oslo")),
      (number, heard(with_bit_errors(frame, [6]), "lima")),
    ])
  }

  expect state.recount_batch(7, end_of_pass, listeners)
    == Batch { resolved: 0, outcome: :waiting, next: end_of_pass, left: 65_536, recounted: 0 }
  expect state.recount_batch(7, 0, listeners)
    == Batch { resolved: 64, outcome: :resolved, next: 64, left: 65_472, recounted: 64 }
  expect state.recount_batch(7, 64, listeners)
    == Batch { resolved: 36, outcome: :resolved, next: end_of_pass, left: 65_436, recounted: 100 }
}

// ## Forgetting

fn State.forget_now(edit self, station: Name) {
  expect @forget(station, @muting(station).serial).is_done
}

test "a forgotten station is taken at its word, and no other is touched" {
  var state = announced()
  expect state.hear((7, 0), heard(sent(0), station: "lima")) == :resolved
  expect state.hear((7, 0), heard(inverted(sent(0)))) == :late
  for station in [Name("oslo"), "rome"] { state.set_muted(station, true) }
  limas = state.track_record("lima")

  state.forget_now("oslo")
  expect state.stations.all().to_list() == [("lima", limas)]
  expect state.muted_stations(none) == ["rome"]
  expect vote_on_block_1(edit state) == :waiting
}

test "a forgotten station's waiting copies are graded into its new record, and no label twice" (
  is_right: Bool,
  earlier: List<(DrawnLabel, Quality)>,
  later: List<(DrawnLabel, Quality)>,
) {
  var state = announced(if is_right { text } else { text.upper_ascii() })
  var model = Model { is_right }
  for copies in [earlier, earlier + later] {
    state.forget_now("oslo")
    model.graded.retain(((label, _)) => not label.is_oslo)
    for (label, quality) in copies {
      expect state.hear((7, label.number), copy_under(label, quality))
        == model.receive(label, quality)
    }
  }

  for station in [Name("oslo"), "lima"] {
    graded = model.graded.filter(((label, _)) => label.station() == station)
    totals = state.track_record(station).totals
    expect state.stations.has(station) == not graded.is_empty()
    expect totals.copies == graded.size
    expect totals.wrong == graded.sum(((_, quality)) => quality.wrong_bits)
  }
}

type Wish = mute | unmute | forget

test "no old order wipes a new record or undoes a later order, and none is wrongly called done" (
  wishes: List<Wish>,
) {
  var state = announced(), graded = 0
  for serial, wish in wishes {
    if wish is :forget { state.forget_now("oslo") } else { state.set_muted("oslo", wish is :mute) }
    _ = state.hear((7, 0), heard(sent(0), broadcast: u32(serial)))
    graded = if wish is :forget { 1 } else { graded + 1 }

    for used in 0..=serial {
      _ = state.order_muting("oslo", Order { mutes: wish is not :mute, serial: u64(used) })
      expect state.forget("oslo", u64(used))
        == Forgetting { is_done: wishes[used..serial + 1].has(:forget), serial: u64(serial + 1) }
    }

    expect not state.forget("oslo", u64(serial + 2)).is_done
    expect state.muting("oslo").is_muted == (wish is :mute)
    expect state.track_record("oslo").totals.copies == graded
  }
}
