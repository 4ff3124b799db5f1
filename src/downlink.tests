fn frame(number: u64, byte: u8 = 0) -> Frame { Frame { number, payload: [byte] } }

// Takes all that's unsent, as each report's serial, the serial of its frame, and its station.
fn Downlink.drain(edit self) -> List<(Serial, Serial, Text)> {
  var taken = List<(Serial, Serial, Text)>()
  while @take_unsent() is some(report) { taken.push((report.serial, report.first, report.station)) }
  taken
}

test "a full backlog refuses new reports until some are sent" {
  var downlink = Downlink(2)
  expect downlink.hear("ann", frame(1)) and downlink.hear("bob", frame(1))
  expect not downlink.hear("ann", frame(1))
  expect downlink.hear("cy", frame(each(1, 2))) fails BacklogFull {}
  expect downlink.drain() == [(1, 1, "ann"), (2, 1, "bob")]
  expect downlink.hear("cy", frame(2))
  expect downlink.drain() == [(3, 3, "cy")]
}

test "resuming sends reports again, and counts those that are gone" {
  var downlink = Downlink(2)
  for number in 1..=4 {
    expect downlink.hear("ann", frame(u64(number)))
    _ = downlink.drain()
  }

  expect downlink.resume_after(3) == 0 and downlink.drain() == [(4, 4, "ann")]
  expect downlink.resume_after(0) == 2 and downlink.drain() == [(3, 3, "ann"), (4, 4, "ann")]
}

type Few = u8 where it < 3
type Step = hear(station: Few, number: Few, is_damaged: Bool) | take_one
type SmallCapacity = Int where 1 <= it <= 8

test "the reports agree with a list that's searched from the start" (
  steps: List<Step>,
  capacity: SmallCapacity,
) {
  var downlink = Downlink(capacity), model = List<Report>(), sent = 0
  for step in steps {
    match step {
      :hear(who, number, is_damaged) => {
        station = "station {who}"
        heard = frame(number, if is_damaged { 1 } else { 0 })
        kept = model.last_items(capacity)
        first = kept.first_where(it => it.frame == heard and it.first == it.serial)?.serial
          else (model.size + 1)
        if kept.any(it => it.first == first and it.station == station) {
          expect not downlink.hear(station, heard)
        } else if model.size - sent >= capacity {
          expect downlink.hear(station, heard) fails BacklogFull {}
        } else {
          expect downlink.hear(station, heard)
          model.push(Report { serial: model.size + 1, first, frame: heard, station })
        }
      }
      :take_one => {
        expect downlink.take_unsent() == model.get(sent)
        sent = min(sent + 1, model.size)
      }
    }

    expect downlink.reports.size() <= capacity and downlink.heard.size() <= capacity
  }
}
