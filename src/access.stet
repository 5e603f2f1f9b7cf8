// Who is calling, and what they may ask for.
import net
import server/auth_throttle
import server/config
import ./protocol { Request }
import ./refusal { Refusal }

pub type Role = staff | playback

pub type Tokens { staff: config.Tokens, playback: config.Tokens }

// Only `sign_in` makes one.
pub type Caller { pub readonly role: Role, pub readonly name: Text }

pub fn read_tokens() -> Tokens {
  staff = config.tokens_from_env("STAFF_TOKENS")
  playback = config.tokens_from_env("PLAYBACK_TOKENS")
  if staff.overlaps(playback) {
    fail config.exit_error(2, "staff and playback share a token")
  }

  Tokens { staff, playback }
}

// Checks a connection's first line.
pub fn sign_in(socket: net.Conn, line: [u8], tokens: Tokens) -> Caller {
  // A caller only gets a role by one of that role's tokens.
  claim if succeeds {
    any auth_throttle.verify_token_text(_, _, checked) returned answer {
      answer is :valid(name)
        and name == result.name
        and identical(checked, if result.role is :staff { tokens.staff } else { tokens.playback })
    }
  }

  text = line.utf8() else fail Refusal.sign_in
  ["AUTH", role_name, token] = text.words().list() else fail Refusal.sign_in
  role = Role.from_name(role_name) else fail Refusal.sign_in
  accepted = match role {
    :staff => tokens.staff
    :playback => tokens.playback
  }

  match auth_throttle.verify_token_text(socket, token, accepted) {
    :valid(name) => Caller { role, name }
    :invalid => fail Refusal.sign_in
    :try_later => fail Refusal.busy
  }
}

// Staff can't report, since that would be a way round a review, which records who made it.
pub fn Caller.may_ask(self, request: Request) -> Bool {
  // Only staff can release a held spot by a review, and they can't pose as playback.
  claim if request is :command(:review(_)) { result == (@role == :staff) }
  claim if request is :command(:report(_)) { result == (@role == :playback) }
  claim if request is :command(:move_break(_, _)) { result == (@role == :playback) }

  match request {
    :query(_) => true
    :command(:queue(_, _) | :cancel(_) | :review(_)) => @role is :staff
    :command(:call_break(_, _) | :move_break(_, _) | :report(_)) => @role is :playback
  }
}
