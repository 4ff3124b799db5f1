// Decides who a client is, from the token that it sends.
import net
import server/auth_throttle
import server/config
import ./protocol { Goodbye }

const max_name_size = 32

pub type Tokens { operator: config.Tokens, stations: config.Tokens }

pub fn read_tokens() -> Tokens {
  operator = config.token_from_env("OPERATOR_TOKEN", "operator")
  stations = config.tokens_from_env("STATION_TOKENS")
  if stations.overlaps(operator) {
    fail config.invalid("STATION_TOKENS", "has the operator's token")
  }

  if not stations.names().all(name => is_station_name(name)) {
    fail config.invalid(
      "STATION_TOKENS",
      "has a name that isn't 1 to {max_name_size} letters, digits, dashes or slashes",
    )
  }

  Tokens { operator, stations }
}

pub fn Tokens.station_names(self) -> List<Text> { @stations.names() }

// A name is sent as one word of a line, so it mustn't be able to pass for more than that.
fn is_station_name(name: Str) -> Bool {
  1 <= name.size <= max_name_size
    and name.bytes.all(byte => byte.is_letter() or byte.is_digit() or byte is '-' | '/')
}

expect is_station_name("PA/G0XYZ-7")
expect not is_station_name(each("", "two words", "a\nb", "a".repeat(33)))

pub fn Tokens.check_operator(self, socket: net.Conn, token: Str) fails Goodbye {
  claim if succeeds {
    any auth_throttle.verify_token_text(_, given, tokens) returned :valid(_) {
      given == token and identical(tokens, @operator)
    }
  }

  _ = owner_of(socket, token, @operator)
}

pub fn Tokens.station_name(self, socket: net.Conn, token: Str) -> Text fails Goodbye {
  claim if succeeds {
    any auth_throttle.verify_token_text(_, given, tokens) returned :valid(name) {
      given == token and identical(tokens, @stations) and name == result
    }
  }

  owner_of(socket, token, @stations)
}

fn owner_of(socket: net.Conn, token: Str, tokens: config.Tokens) -> Text fails Goodbye {
  match auth_throttle.verify_token_text(socket, token, tokens) {
    :valid(name) => name
    :invalid => fail Goodbye.bad_token
    :try_later => fail Goodbye.try_later
  }
}
