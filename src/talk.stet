// Signs a client in, and hands its connection to the code for its role.
import error
import net
import server/auth_throttle
import server/config
import server/listener
import ./events { World }
import ./intake
import ./staff

const max_token_size = 16_384  // The longest that `config.tokens_from_env` accepts.
const max_sign_in_size = "WORLD ".size + max_token_size

pub const options: listener.Options = listener.Options {
  idle_timeout: 5m,
  request_read_timeout: 30s,
  shutdown_timeout: 4s,
  files_per_connection: 0,
  memory_per_connection: 1 << 20,
  // The listener can't tell a world from staff, so its line would put worlds behind long queries.
  queues_new_callers: false,
}

// Who may connect. `roster` is the names in `world_tokens`.
pub type Access { world_tokens: config.Tokens, staff_tokens: config.Tokens, roster: List<World> }

pub fn Access.from_env() -> Access {
  world_tokens = config.tokens_from_env("WORLD_TOKENS")
  roster = world_tokens.names().map(name => {
    World.of(name)
      else fail config.invalid("WORLD_TOKENS", "a world's name is 1 to 32 of a-z, 0-9, - and _")
  })

  staff_tokens = config.tokens_from_env("STAFF_TOKENS")
  if staff_tokens.overlaps(world_tokens) {
    fail config.invalid("STAFF_TOKENS", "a token can't belong to both a world and the staff")
  }

  Access { world_tokens, staff_tokens, roster }
}

pub fn handle_connection(edit connection: listener.Connection, access: Access) {
  run_session(edit connection, access) catch error.Error(failure) {
    Log.line("the store failed: {failure}")
    connection.send("ERR down\n")
  }
}

fn run_session(edit connection: listener.Connection, access: Access) {
  // Each role needs one of its own tokens, and a world reports under the name on its token.
  claim before intake.serve(_, world) {
    any auth_throttle.verify_token_text(_, _, tokens) returned outcome {
      identical(tokens, access.world_tokens) and outcome is :valid(name) and name == world
    }
  }

  claim before staff.serve(_, roster) {
    roster == access.roster and any auth_throttle.verify_token_text(_, _, tokens) returned outcome {
      identical(tokens, access.staff_tokens) and outcome is :valid(_)
    }
  }

  connection.mark_idle()
  line = connection.read_line(max_sign_in_size).utf8_lossy()
  if signed_in_as(connection, line, "WORLD ", access.world_tokens) is some(name) {
    intake.serve(edit connection, World.of(name) else panic("the names were checked at startup"))
  } else if signed_in_as(connection, line, "STAFF ", access.staff_tokens) is not none {
    staff.serve(edit connection, access.roster)
  } else {
    connection.send("ERR denied\n")
  }
}

// Returns the name of the token's owner, if the line is `prefix` and then one of `tokens`.
fn signed_in_as(
  connection: listener.Connection,
  line: Str,
  prefix: Str,
  tokens: config.Tokens,
) -> Text? {
  match auth_throttle.verify_token_text(connection.socket, try line.strip_prefix(prefix), tokens) {
    :valid(name) => name
    :invalid | :try_later => none
  }
}

pub fn send_goodbye(socket: net.Conn, reason: listener.EndReason) {
  match reason {
    :full => _ = Net.write(socket, "ERR busy\n")
    :too_long => _ = Net.write(socket, "ERR long\n")
    :draining | :idle | :stopped(_) | :closed | :aborted => {}
  }
}
