// Keeps trouble that's met at every look from filling the log.

pub type Complaint { is_logged: Bool = false }

pub fn Complaint.new() -> Complaint { Complaint {} }

pub fn Complaint.log_once(edit self, message: LogLine) {
  if not replace(edit @is_logged, true) { Log.line(message) }
}

// The trouble is over, so it will be logged if it comes back.
pub fn Complaint.withdraw(edit self) { @is_logged = false }
