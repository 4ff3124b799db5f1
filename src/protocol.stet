// Reads the lines that clients send. README.md describes them.

pub const max_line_size = 2048

pub type Client = operator | station(name: Text)
pub type Ability = transmit | listen

// The first line of a connection.
pub type Greeting = operator(token: Text) | station(token: Text, ability: Ability)

// Every later line.
pub type Request = ping

// Why a line was refused. The client is sent the case's name.
pub type Refusal = bad_line | bad_token | try_later

pub fn parse_greeting(line: [u8]) -> Greeting? {
  match (try line.utf8()).words().list() {
    ["operator", token] => :operator(token)
    ["station", token, ability] => :station(token, try Ability.from_name(ability))
    else => none
  }
}

pub fn parse_request(line: [u8]) -> Request? {
  match (try line.utf8()).words().list() {
    ["ping"] => :ping
    else => none
  }
}
