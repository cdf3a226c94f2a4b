// Who may connect. Anyone who gets in may use every command, since they're all one team.
import addr
import net
import settings
import system { Env }
import server/auth_throttle
import server/config { Tokens }

// Returns none if no token is needed, which is only allowed where other machines can't connect.
pub fn tokens_for(host: Str) -> Tokens? {
  if settings.has("TOKENS") { return config.tokens_from_env("TOKENS") }

  // `settings` takes an empty variable for one that isn't set.
  if Env.names().has("TOKENS") { fail config.exit_error(2, "TOKENS is set, but it's empty") }
  if not is_local(host) {
    fail config.exit_error(2, "set TOKENS to listen where other machines can connect")
  }

  none
}

fn is_local(host: Str) -> Bool {
  host == "localhost" or net.is_socket(host) or addr.parse(host)?.scope() == :loopback
}

// Whether a connection's first line is "AUTH" and a valid token.
pub fn admits(tokens: Tokens, socket: net.Conn, line: [u8]) -> Bool {
  text = line.utf8() else return false
  ["AUTH", token] = text.words().list()[..] else return false
  auth_throttle.verify_token_text(socket, token, tokens) is :valid(_)
}
