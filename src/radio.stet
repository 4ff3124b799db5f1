// How long a command takes to send.

pub type BitRate = Int where it >= 1

// The times are in milliseconds.
pub data Radio {
  bit_rate: BitRate,  // bits each second
  overhead: Size,     // for keying up, and for whatever framing the station adds
  lead: Size,         // for a command to reach the station, before it goes on the air
}

pub fn Radio.airtime(self, byte_count: Size) -> Int {
  // There's time for every bit, and less than a millisecond to spare.
  claim (result - @overhead) * @bit_rate >= byte_count * 8 * 1000
  claim (result - @overhead - 1) * @bit_rate < byte_count * 8 * 1000

  @overhead + (byte_count * 8000).ceil_div(@bit_rate)
}

expect Radio { bit_rate: 1200, overhead: 300, lead: 0 }.airtime(150) == 1300
expect Radio { bit_rate: 1200, overhead: 0, lead: 0 }.airtime(1) == 7
