// The commands that call a server.
import io
import sha256
import ./bulletins { BlockNumber, BlockSize, BulletinId }
import ./client { Client }
import ./keys { Name }
import ./messages { Batch, Position, Refusal, Request, Status, end_of_pass, repeats_per_page }
import ./mutings { Muting, Order }
import ./pipelines
import ./problems { Problem }
import ./trust { Totals }

pub fn announce(server: Client, id: BulletinId, contents: [u8], block_size: BlockSize) {
  make_change(server, :announce(id, bulletins.announcement_of(contents, block_size)))
}

pub fn remove(server: Client, id: BulletinId) {
  check_announced(server, id)
  make_change(server, :remove(id))
}

// Call this before signing a change to a bulletin. One that's refused for being too early would
// still be good later, when anyone who had overheard it could send it again.
pub fn check_announced(server: Client, id: BulletinId) {
  reply = server.ask(:status(id))
  if reply is not :status(_) | :refused(:removed) { fail client.unexpected(reply) }
}

fn make_change(server: Client, request: Request) {
  reply = server.ask(request)
  if reply is not :done { fail client.unexpected(reply) }
}

fn status_of(server: Client, id: BulletinId) -> Status {
  reply = server.ask(:status(id))
  :status(status) = reply else fail client.unexpected(reply)
  status
}

pub fn print_status(server: Client, id: BulletinId) {
  Status { announcement, phase, restarts, accepted_blocks } = status_of(server, id)
  Console.print("{phase.name}: {accepted_blocks} of {announcement.block_count()} blocks")
  if restarts > 0 {
    Console.print("the overall checksum has failed {Int(restarts).with_noun("time", "times")}")
  }
}

pub fn print_repeats(server: Client, id: BulletinId) {
  for number in repeat_list(server, id) { Console.print("{number}") }
}

// A restart puts blocks back on pages that have already been read, so they're all read again.
fn repeat_list(server: Client, id: BulletinId) -> List<BlockNumber> {
  loop {
    status = status_of(server, id)
    page_count = status.announcement.block_count().ceil_div(repeats_per_page)
    requests = List.filled_by(page_count, page => Request.repeats(id, u16(page * repeats_per_page)))
    var numbers = List<BlockNumber>()
    for reply in pipelines.ask_all(server, requests) {
      :repeats(page) = reply else fail client.unexpected(reply)
      numbers.extend(page)
    }

    if status_of(server, id).restarts == status.restarts { return numbers }
  }
}

pub fn fetch(server: Client, id: BulletinId, out: Path) {
  status = status_of(server, id)
  if status.phase is not :complete { fail client.Failure.refused(Refusal.incomplete) }

  block_count = status.announcement.block_count()
  requests = List.filled_by(block_count, number => Request.get_block((id, u16(number))))
  var contents = List<u8>()
  for reply in pipelines.ask_all(server, requests) {
    :payload(bytes) = reply else fail client.unexpected(reply)
    contents.extend(bytes)
  }

  save_checked(out, contents, status.announcement.digest)
}

fn save_checked(out: Path, contents: [u8], digest: [u8; 32]) {
  claim before io.save(_, saved, _) { sha256.sha256(saved) == digest }

  if sha256.sha256(contents) != digest {
    fail Problem { message: "what the server sent doesn't have the overall checksum" }
  }

  io.save(out, contents)
}

pub fn recount(server: Client, id: BulletinId) {
  (resolved, last) = make_passes(server, id)
  summary = "{resolved} resolved, {last.left} left"
  Console.print(if last.ends_round() { "{summary}, {last.outcome.name}" } else { summary })
}

// Returns how many blocks the replies said were resolved, and the last reply. A lost reply may have
// had more, so only the server's own total can show that a pass resolved nothing.
fn make_passes(server: Client, id: BulletinId) -> (Int, Batch) {
  // This tries no block, so it can't be replayed to any effect if the bulletin isn't announced yet.
  var batch = recount_batch(server, id, end_of_pass), resolved = 0
  loop {
    recounted_before = batch.recounted
    var next: Position = 0
    while next != end_of_pass {
      batch = recount_batch(server, id, next)
      resolved += batch.resolved
      if batch.ends_round() { return (resolved, batch) }
      next = batch.next
    }

    if batch.recounted == recounted_before { return (resolved, batch) }
  }
}

fn recount_batch(server: Client, id: BulletinId, first: Position) -> Batch {
  reply = server.ask(:recount(id, first))
  :recounted(batch) = reply else fail client.unexpected(reply)
  batch
}

fn station_named(name: Str) -> Name {
  Name.of(name) else fail client.Failure.refused(Refusal.no_such_station)
}

// This goes round again only if an opposite order took the serial number first.
pub fn set_muted(server: Client, name: Str, mutes: Bool) {
  station = station_named(name)
  var muting = ask_for_muting(server, :get_muting(station))
  loop {
    order = Order { mutes, serial: muting.serial }
    muting = ask_for_muting(server, :order_muting(station, order))
    if muting.settles(order) { return }
  }
}

// This goes round again only if a mute or an unmute took the serial number first.
pub fn forget(server: Client, name: Str) {
  station = station_named(name)
  var serial = ask_for_muting(server, :get_muting(station)).serial
  loop {
    reply = server.ask(:forget(station, serial))
    :forgetting(forgetting) = reply else fail client.unexpected(reply)
    if forgetting.is_done { return }
    serial = forgetting.serial
  }
}

fn ask_for_muting(server: Client, request: Request) -> Muting {
  reply = server.ask(request)
  :muting(muting) = reply else fail client.unexpected(reply)
  muting
}

pub fn print_stations(server: Client) {
  graded = graded_stations(server)
  muted = muted_stations(server)
  for name in muted.union(Set.of(graded.keys())).keys().sorted() {
    line = describe(name, graded.get(name) else Totals {})
    Console.print(if muted.has(name) { "{line}, muted" } else { line })
  }
}

fn graded_stations(server: Client) -> Map<Name, Totals> {
  var graded = Map<Name, Totals>(), after: Name? = none
  loop {
    reply = server.ask(:stations(after))
    :stations(page) = reply else fail client.unexpected(reply)
    for standing in page { graded[standing.name] = standing.totals }
    last = page.last() else return graded
    after = last.name
  }
}

fn muted_stations(server: Client) -> Set<Name> {
  var names = List<Name>()
  loop {
    reply = server.ask(:muted(names.last()))
    :muted(page) = reply else fail client.unexpected(reply)
    if page.is_empty() { return Set.of(names) }
    names.extend(page)
  }
}

fn describe(name: Name, totals: Totals) -> Text {
  graded = "{name}: {totals.copies} graded"
  if totals.bits == 0 { return "{graded}, nothing heard" }
  "{graded}, {(100.0 * F64(totals.wrong) / F64(totals.bits)).to_fixed(2)}% of bits wrong"
}
