// Words the lines that describe the link, the plan, the stations and the frames.
part of relay

const max_turns_shown = 500

fn Relay.link_line(self) -> Text {
  if @uplink.right.holder is some(turn) { "link {@describe(turn)}" } else { "quiet" }
}

fn Relay.plan_lines(self) -> Text {
  turns = @uplink.turns()
  shown = turns.first_items(max_turns_shown)
  var text = "plan {shown.size}"
  for turn in shown { text.add("\nturn {@describe(turn)}") }
  text
}

fn Relay.listed_names(self) -> List<Text> {
  @standings.keys_where((name, standing) => standing is :barred or @credits.has(name)).sorted()
}

// Ends with the station's current or next window, if it has one.
fn Relay.station_line(self, name: Str) -> Text {
  heard = @credits.get(name) else 0  // It may have been barred before it ever signed in.
  start = "station {name} {heard}"
  if @is_barred(name) { return "{start} barred" }
  id = @sessions.find(:station(name)) else return "{start} away"
  station = @stations.at(id)
  ability = if station.can_transmit { "transmit" } else { "listen" }
  to_come = station.windows.filter(window => window.end > @uplink.right.now)
  next = to_come.min_by(window => window.start) else return "{start} {ability}"
  "{start} {ability} {next.start} {next.end}"
}

fn Relay.describe(self, turn: Turn) -> Text {
  "{@stations.at(turn.session).name} {turn.start} {turn.end}"
}

fn report_line(report: Report) -> Text {
  Report { serial, first, frame, station } = report
  if first == serial {
    "frame {serial} {frame.number} {station} {codec.hex(frame.payload)}"
  } else {
    "credit {serial} {frame.number} {station} {first}"
  }
}
