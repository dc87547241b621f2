// What a caller can ask, and what the server can reply.
import ./bulletins { Announcement, BulletinId }

pub type Request = announce(BulletinId, Announcement)

pub type Reply = done | refused(Refusal)

pub table Refusal | code: u8 | message: Literal {
  malformed       | 1        | "the server couldn't read the request"
  try_later       | 2        | "the server can't save anything just now"
  id_in_use       | 3        | "another bulletin has that number"
}
