// Merges the frames that stations hear into one numbered list of reports for the operator.
import shared_state { Table, Visitor }
import ./protocol { Frame }

// Reports are numbered from 1, in the order that they came in.
pub type Serial = Int
pub type Capacity = Int where it >= 1

// Says that a station heard a frame. `first` is the serial of that frame's first report, which is
// the one that brings the operator its bytes.
pub data Report { serial: Serial, first: Serial, frame: Frame, station: Text }

pub data BacklogFull {}

type Heard { first: Serial, listeners: List<Text> }

// It keeps the latest `capacity` reports, and remembers a frame until its first report is dropped.
pub type Downlink {
  capacity: Capacity,
  reports: Table<Serial, Report> = Table(),
  heard: Table<Frame, Heard> = Table(),
  pub readonly oldest: Serial = 1,
  pub readonly unsent: Serial = 1,      // the next one for the operator
  pub readonly never_sent: Serial = 1,  // the first that has never been handed out
  pub readonly next: Serial = 1,
}
  // A report isn't dropped or passed over before it has been handed out.
  claim 1 <= @oldest <= @unsent <= @never_sent <= @next
  claim every method except [take_unsent] { @never_sent == old @never_sent }

  // Nor is it dropped while it's among the latest, since a late copy would then pass for new.
  claim @oldest == max(1, @next - @capacity)
  claim every method { @capacity == old @capacity }

  claim every serial in @oldest..@next {
    @reports.get(serial) is some(report)
      and report.serial == serial
      and report.first <= serial
      and (report.first < @oldest or is_listed(@heard.get(report.frame), report))
  }

  // While a frame is remembered, it isn't delivered again, and no station is credited twice.
  claim every earlier in @oldest..@next {
    every later in earlier + 1..@next {
      if @reports.get(earlier) is some(one)
          and @reports.get(later) is some(other)
          and one.frame == other.frame
          and one.first >= @oldest {
        other.first == one.first and other.station != one.station
      }
    }
  }

  // A frame is only taken as known if a report has brought, or will bring, those very bytes,
  // and a station is only taken as credited if a report says so.
  claim every frame: Frame {
    if @heard.get(frame) is some(known) {
      @oldest <= known.first < @next
        and @reports.get(known.first) is some(report)
        and report.frame == frame
        and report.first == known.first
        and every station in known.listeners {
          any serial in known.first..@next { is_report_of(@reports.get(serial), station, frame) }
        }
    }
  }

spec fn is_listed(heard: Heard?, report: Report) -> Bool {
  heard is some(known) and known.first == report.first and known.listeners.has(report.station)
}

spec fn is_report_of(found: Report?, station: Str, frame: Frame) -> Bool {
  found is some(report) and report.station == station and report.frame == frame
}

pub spec fn Downlink.has_report(self, station: Str, frame: Frame) -> Bool {
  any serial in @oldest..@next { is_report_of(@reports.get(serial), station, frame) }
}

pub spec fn Downlink.is_full(self) -> Bool { @next - @unsent == @capacity }

pub fn Downlink.new(capacity: Capacity) -> Downlink { Downlink { capacity } }

pub fn Downlink.visit_tables(edit self, edit visitor: Visitor) {
  @reports.visit(edit visitor)
  @heard.visit(edit visitor)
}

// Adds a report, unless this station has already reported this frame. Returns whether it did.
pub fn Downlink.hear(edit self, station: Str, frame: Frame) -> Bool fails BacklogFull {
  claim if succeeds { @has_report(station, frame) } else { @is_full() }

  // The result says whether there's a new report, and that's the only one.
  claim if succeeds and result {
    @next == old @next + 1 and is_report_of(@reports.get(old @next), station, frame)
  } else {
    identical(self, old self)
  }

  claim @unsent == old @unsent
  claim every serial in @oldest..old @next {
    @reports.get(serial) == (old self).reports.get(serial)
  }

  known = @heard.get(frame)
  if known is some(heard) and heard.listeners.has(station) { return false }
  if @next - @unsent == @capacity { fail BacklogFull {} }

  var heard = known else Heard { first: @next, listeners: [] }
  heard.listeners.push(station)
  @reports.put(@next, Report { serial: @next, first: heard.first, frame, station })
  @heard.put(frame, heard)
  @next += 1
  if @next - @oldest > @capacity {
    dropped = @reports.at(@oldest)
    if dropped.first == @oldest { @heard.remove(dropped.frame) }
    @reports.remove(@oldest)
    @oldest += 1
  }

  true
}

// Goes on from the last report that reached the operator, since some that were sent may have been
// lost with a connection. Returns how many of the later ones have been dropped in the meantime.
pub fn Downlink.resume_after(edit self, last: Serial) -> Size {
  proved require 0 <= last < @never_sent
  claim @unsent == last + 1 + result
  claim result == 0 or @unsent == @oldest

  @unsent = max(last + 1, @oldest)
  @unsent - (last + 1)
}

pub fn Downlink.has_unsent(self) -> Bool { @unsent < @next }

// Returns the next report for the operator, and counts it as sent.
pub fn Downlink.take_unsent(edit self) -> Report? {
  claim (result is not none) == (old self).has_unsent()
  claim if result is some(report) { report.serial == old @unsent and @unsent == old @unsent + 1 }
  claim result is none or result == @reports.get(old @unsent)
  claim @never_sent == max(old @never_sent, @unsent)

  if not @has_unsent() { return none }
  @unsent += 1
  @never_sent = max(@never_sent, @unsent)
  @reports.at(@unsent - 1)
}
