part of bills

// By the audit, what's owed on the lines is what the bill's records leave.
pub proof fn room_is_enough(bill: Bill, event: Event) {
  require bill.has_room_for(event)
  claim bill.accepts(event)

  audit.settled_lines_pass(bill.lines, bill, bill.events)
}
