// The token that a tablet signs in with. Other modules can't read a Token's text, so they can't put
// it in a reply, the log or a card.
import net
import server/auth_throttle
import server/config

pub const min_token_size = 16
pub const max_login_size = 1_024

pub type Token { text: Text }
  // Nothing slows guesses from a private network, so only a long token is ever looked up.
  claim @text.size >= 16

pub type LoginError = not_login | short_token

// Returns the token in a connection's first line.
pub fn parse_login(line: [u8]) -> Token {
  claim never panics

  request = line.utf8() else fail LoginError.not_login
  ["LOGIN", text] = request.words().list() else fail LoginError.not_login
  if text.size < min_token_size { fail LoginError.short_token }
  Token { text }
}

// Looks for the token's owner.
pub fn Token.verify(self, socket: net.Conn, listed: config.Tokens) -> auth_throttle.Outcome<Text> {
  claim any auth_throttle.verify_token_text(_, text, tokens) returned outcome {
    text == @text and identical(tokens, listed) and outcome == result
  }

  auth_throttle.verify_token_text(socket, @text, listed)
}
