// What a caller can ask, and what the server can reply.
import ./bulletins { Announcement, BulletinId }
import ./keys { Role }

pub type Request = announce(BulletinId, Announcement)

pub fn Request.is_allowed_for(self, role: Role) -> Bool {
  match self {
    :announce(_, _) => role is :broadcaster
  }
}

pub type Reply = done | refused(Refusal)

pub table Refusal | code: u8 | message: Literal {
  malformed       | 1        | "the server couldn't read the request"
  try_later       | 2        | "the server can't save anything just now"
  id_in_use       | 3        | "another bulletin has that number"
  not_allowed     | 4        | "this caller's role doesn't allow that"
}
