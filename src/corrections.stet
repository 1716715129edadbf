// An arbiter corrects a truck's mistyped meters. The database holds the result to the same rules as
// any new reading.
import error
import json { Json }
import server/db { Tx }
import server/http
import server/row_ids { Id }
import server/verbs { Verbs }
import ./access { Arbiters, Caller, Trucks }
import ./amendments
import ./database
import ./fittings { Fitting }
import ./inputs { Remark }
import ./trucks { Meter, NewReading }

pub fn add_routes(edit router: http.Router<access.Bearer>) {
  router.change("POST /trucks/:id/corrections", correct)
}

type NewReadings = List<NewReading> where 1 <= it.size <= 50

data NewCorrection is Json { reason: Remark, readings: NewReadings }

// The fittings that changed, as they are now.
data Correction is Json { fittings: List<Fitting> }

fn correct(
  arbiter: Caller<Arbiters>,
  edit tx: Tx,
  id: Id<Trucks>,
  new: NewCorrection,
) -> Correction {
  meters = Map.of(new.readings, reading => (reading.at, reading.meter))
  if meters.size < new.readings.size {
    fail error.with_field(error.bad_request("must be at different times"), "readings")
  }

  truck = trucks.find(arbiter, edit tx, id)
  readings = access.readings(arbiter).where("truck_id = {truck.id}")

  // A running tire's hours follow the readings, so these are read before any of them changes.
  touched = tx.all<Fitting>("""
    select * from {fittings.with_hours(arbiter)} worked
    where id in (select fitting_id from {readings} where at = any({meters.keys()})) order by id
    """)
  for at, meter in meters {
    if tx.execute_and_count("update {readings} set meter = {meter} where at = {at}") == 0 {
      fail error.conflict("The truck has no reading at {at}.", code: "no_reading")
    }
  }

  // No hours can be read until every fitting agrees with the readings again.
  changed = touched.filter(before => correct_fitting(arbiter, edit tx, before, meters))
  Correction {
    fittings: changed.map(before => {
      after = fittings.find(arbiter, edit tx, before.id)
      amendments.record(arbiter, edit tx, :corrected(before, after), new.reason)
      after
    }),
  }
}

// Returns false if the fitting had those meters already.
fn correct_fitting(
  arbiter: Caller<Arbiters>,
  edit tx: Tx,
  before: Fitting,
  meters: Map<Moment, Meter>,
) -> Bool {
  fitted_meter = meters.get(before.fitted_at) else before.fitted_meter
  removed_meter = if before.removed_at is some(at) {
    meters.get(at) else before.removed_meter
  } else {
    none
  }

  if (fitted_meter, removed_meter) == (before.fitted_meter, before.removed_meter) { return false }

  // The rules about meters wait for the commit, but such a fitting can't even be written.
  if removed_meter is some(meter) and meter < fitted_meter {
    fail error.conflict("{database.ran_backward}")
  }

  tx.must_change("""
    update {access.fittings(arbiter)} set fitted_meter = {fitted_meter}, removed_meter = {removed_meter}
    where id = {before.id}
    """)
  true
}
