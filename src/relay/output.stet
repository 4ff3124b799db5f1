// Tells the operator what has changed, and hands each connection what its client is owed.
part of relay

const max_reports_per_write = 64

pub fn Relay.has_output(self, id: SessionId) -> Bool {
  if @sessions.has_output(id) { return true }
  @sessions.find(:operator) == id and (@is_plan_unsent or @downlink.has_unsent())
}

// Reports wait in the downlink and not in the operator's session, so that they outlast it.
pub fn Relay.take_output(edit self, edit tx: Tx, id: SessionId) -> Output {
  claim result.text.starts_with((old @sessions).unsent(id))

  // Reports are only handed to the operator's session, and not once it has been told `bye`.
  claim if result.is_last or @sessions.find(:operator) != id { identical(@downlink, old @downlink) }

  if @sessions.is_behind(id) { tx.wake_all(rescheduled) }  // The queue may be waiting for this.
  var output = @sessions.take_output(id)
  if output.is_last or @sessions.find(:operator) != id { return output }
  if replace(edit @is_plan_unsent, false) { output.text.add("{@plan_lines()}\n") }
  for _ in 0..max_reports_per_write {
    report = @downlink.take_unsent() else break
    output.text.add("{report_line(report)}\n")
  }

  output
}

fn Relay.announce_plan(edit self, edit tx: Tx) {
  @is_plan_unsent = true
  @wake_operator(edit tx)
  tx.wake_all(rescheduled)
}

fn Relay.announce_link(edit self, edit tx: Tx, previous: Turn?) {
  if @uplink.right.holder != previous { @sessions.tell_operator(edit tx, @link_line()) }
}

fn Relay.wake_operator(self, edit tx: Tx) {
  if @sessions.find(:operator) is some(id) { tx.wake_all(sessions.output_notify(id)) }
}
