// The shop retires a tire by reporting why it failed. Wearing out is reported in the same way.
// The supplier then agrees, or disputes the cause, the hours or the depth, and an arbiter may rule
// on it.
import error
import json { Json }
import sql { Row }
import server/db { Page, Tx }
import server/http { Created }
import server/row
import server/row_ids { Id }
import server/verbs { Verbs }
import ./access { Arbiters, Caller, Everyone, Failures, Shop, SupplierStaff, Tires }
import ./guarantee { Cause, Hours }
import ./inputs { NoBody, Only, Paging, Remark }
import ./inspections
import ./orders
import ./tires
import ./tread { Depth }
import ./verdict { Answer, FailureState }

pub fn add_routes(edit router: http.Router<access.Bearer>) {
  router.change("POST /tires/:id/failure", report)
  router.change("POST /failures/:id/agreement", agree)
  router.change("POST /failures/:id/dispute", dispute)
  router.change("POST /failures/:id/ruling", rule)
  router.change("DELETE /failures/:id", withdraw)
  router.query("GET /failures", list_failures)
}

type Status = reported | disputed | decided
Status is Json
Status is Row

data Failure is Json, Row {
  id: Id<Failures>,
  tire_id: Id<Tires>,
  serial: Text,
  // As they are now, and not as they were when the failure was reported.
  hours: Hours,
  status: Status,
  reported_cause: Cause,
  reported_tread_mm: Depth?,
  report: Text,
  reported_by: Int,
  reported_at: Moment,
  disputed_cause: Cause?,
  // The supplier's own figures, which enter no total.
  disputed_hours: Hours?,
  disputed_tread_mm: Depth?,
  dispute: Text?,
  disputed_by: Int?,
  disputed_at: Moment?,
  decided_cause: Cause?,
  decided_tread_mm: Depth?,
  ruling: Text?,
  decided_by: Int?,
  decided_at: Moment?,
}

fn with_tires<G>(caller: Caller<G>) -> sql.Rows<Failure> {
  """
    select failure.*, lives.serial, lives.hours
    from {access.failures(caller)} join {tires.with_lives(caller)} lives on lives.id = failure.tire_id
    """
}

// The body of a report or a ruling.
data Assessment is Json { cause: Cause, tread_mm: Depth?, reason: Remark }

fn report(shop: Caller<Shop>, edit tx: Tx, id: Id<Tires>, new: Assessment) -> Created<Failure> {
  tire = tires.find(shop, edit tx, id)
  line = orders.find_line(shop, edit tx, tire.line_id)
  if line.new_mm is not none {
    _ = error.check_field("tread_mm", new.tread_mm, "is needed on a line with depths")
  }

  tire.check_not_retired()
  if tire.status == :running {
    fail error.conflict("Record the tire's removal first.", code: "tire_fitted")
  }

  if new.tread_mm is some(depth) {
    line.check_depth(depth)
    inspections.check_last_depth(shop, edit tx, id, depth)
  }

  added = row.required(tx.execute_one<Id<Failures>>("""
    insert into {access.failures(shop)}
      (tire_id, supplier_id, reported_cause, reported_tread_mm, report, reported_by)
    values ({id}, {tire.supplier_id}, {new.cause}, {new.tread_mm}, {new.reason},
      {shop.account_id})
    returning id
    """))
  Created(find(shop, edit tx, added))
}

fn find<G>(caller: Caller<G>, edit tx: Tx, id: Id<Failures>) -> Failure {
  tx.find<Failure>(with_tires(caller), id) else fail error.not_found("There's no such failure.")
}

// A new report gets a new id, so an answer to the withdrawn one can't be taken for an answer to it.
fn withdraw(shop: Caller<Shop>, edit tx: Tx, id: Id<Failures>, _: NoBody) {
  if find(shop, edit tx, id).status != :reported {
    fail error.conflict("The report has been answered.", code: "already_answered")
  }

  tx.must_change("delete from {access.failures(shop)} where id = {id}")
}

fn save_answer<G>(
  caller: Caller<G>,
  edit tx: Tx,
  id: Id<Failures>,
  answer: Answer,
  reason: Text?,
) -> Failure {
  failure = find(caller, edit tx, id)
  before = FailureState {
    reported: failure.reported_cause,
    reported_mm: failure.reported_tread_mm,
    disputed: failure.disputed_cause,
    disputed_hours: failure.disputed_hours,
    disputed_mm: failure.disputed_tread_mm,
    decided: failure.decided_cause,
    decided_mm: failure.decided_tread_mm,
  }

  after = before.after(answer, failure.hours) catch e { fail explain(e) }
  if answer.depth() is some(depth) {
    tire = tires.find(caller, edit tx, failure.tire_id)
    orders.find_line(caller, edit tx, tire.line_id).check_depth(depth)
  }

  changes: sql.Assign<Failures, sql.Everyone> = if after.decided is some(cause) {
    """
      decided_cause = {cause}, decided_tread_mm = {after.decided_mm}, ruling = {reason},
      decided_by = {caller.account_id}, decided_at = now()
      """
  } else {
    """
      disputed_cause = {after.disputed}, disputed_hours = {after.disputed_hours},
      disputed_tread_mm = {after.disputed_mm}, dispute = {reason},
      disputed_by = {caller.account_id}, disputed_at = now()
      """
  }

  tx.must_change("update {access.failures(caller)} set {changes} where id = {id}")
  find(caller, edit tx, id)
}

fn explain(refusal: verdict.Refusal) -> error.Error {
  match refusal {
    :already_decided => error.conflict("The cause has been decided.", code: "already_decided")
    :already_disputed => error.conflict("The cause is already disputed.", code: "already_disputed")
    // Callers know this code from when only a cause could be disputed.
    :nothing_differs =>
      error.conflict("The cause, hours and depth are the same.", code: "same_cause")
    :no_reported_depth => error.conflict("The report has no depth.", code: "no_reported_depth")
  }
}

fn agree(supplier: Caller<SupplierStaff>, edit tx: Tx, id: Id<Failures>, _: NoBody) -> Failure {
  save_answer(supplier, edit tx, id, :agree, none)
}

data Dispute is Json { cause: Cause, hours: Hours?, tread_mm: Depth?, reason: Remark }

fn dispute(
  supplier: Caller<SupplierStaff>,
  edit tx: Tx,
  id: Id<Failures>,
  new: Dispute,
) -> Failure {
  save_answer(supplier, edit tx, id, :dispute(new.cause, new.hours, new.tread_mm), new.reason)
}

fn rule(arbiter: Caller<Arbiters>, edit tx: Tx, id: Id<Failures>, new: Assessment) -> Failure {
  save_answer(arbiter, edit tx, id, :rule(new.cause, new.tread_mm), new.reason)
}

data Filter is http.Query { tire_id: Id<Tires>?, status: Status? }

fn list_failures(
  caller: Caller<Everyone>,
  edit tx: Tx,
  _: Only<Filter>,
  filter: Filter,
  paging: Paging,
) -> Page<Failure> {
  var rows = with_tires(caller)
  if filter.tire_id is some(id) { rows = rows.where("tire_id = {id}") }
  if filter.status is some(status) { rows = rows.where("status = {status}") }
  tx.page<Failure>(rows, "id", paging.page())
}
