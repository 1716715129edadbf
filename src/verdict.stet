// How a failure's cause is decided.
import ./guarantee { Cause, Hours }

// What the shop reported, what the supplier says instead, and what was decided.
pub data Causes { reported: Cause, disputed: Cause?, disputed_hours: Hours?, decided: Cause? }

// A supplier agrees or disputes, and an arbiter rules. The mine has no move but its report.
pub type Move = agree | dispute(Cause, Hours?) | rule(Cause)

pub type Refusal = already_decided | already_disputed | same_cause

// `hours` are the tire's, as they're now on record.
pub fn Causes.after(self, move: Move, hours: Hours) -> Causes {
  // A decided cause never changes, and any other can always be agreed or ruled on.
  claim if @decided is not none { fails }
  claim if @decided is none and move is not :dispute(_, _) { succeeds }

  // A supplier may dispute a report once, if it differs over anything that the credit rests on.
  claim if @decided is none and move is :dispute(cause, figure) {
    succeeds == (@disputed is none and (cause, figure else hours) != (@reported, hours))
  }

  claim if succeeds and move is :agree { result == Causes { ..self, decided: @reported } }
  claim if succeeds and move is :dispute(cause, figure) {
    result == Causes { ..self, disputed: cause, disputed_hours: figure }
  }

  claim if succeeds and move is :rule(cause) { result == Causes { ..self, decided: cause } }

  // Only an arbiter can decide on a cause that the mine didn't report.
  claim if succeeds and result.decided is some(cause) and cause != @reported { move is :rule(_) }

  if @decided is not none { fail Refusal.already_decided }
  var next = self
  match move {
    :agree => next.decided = @reported
    :rule(cause) => next.decided = cause
    :dispute(cause, figure) => {
      if @disputed is not none { fail Refusal.already_disputed }
      has_other_hours = figure is not none and figure != hours
      if cause == @reported and not has_other_hours { fail Refusal.same_cause }
      next.disputed = cause
      next.disputed_hours = figure
    }
  }

  next
}
