// The shop retires a tire by reporting why it failed. Wearing out is reported in the same way.
import error
import json { Json }
import sql { Row }
import server/db { Page, Tx }
import server/http { Created }
import server/row
import server/row_ids { Id }
import server/verbs { Verbs }
import ./access { Caller, Everyone, Failures, Shop, Tires }
import ./guarantee { Cause }
import ./inputs { Paging, Remark }
import ./tires

pub fn add_routes(edit router: http.Router<Text>) {
  router.change("POST /tires/:id/failure", report)
  router.query("GET /failures", list_failures)
}

data Failure is Json, Row {
  id: Id<Failures>,
  tire_id: Id<Tires>,
  reported_cause: Cause,
  report: Text,
  reported_by: Int,
  reported_at: Moment,
}

data Finding is Json { cause: Cause, reason: Remark }

fn report(shop: Caller<Shop>, edit tx: Tx, id: Id<Tires>, finding: Finding) -> Created<Failure> {
  tire = tires.find(shop, edit tx, id)
  tire.check_not_retired()
  if tire.status == :running {
    fail error.conflict("Record the tire's removal first.", code: "tire_fitted")
  }

  Created(row.required(tx.execute_one<Failure>("""
    insert into {access.failures(shop)} (tire_id, supplier_id, reported_cause, report, reported_by)
    values ({id}, {tire.supplier_id}, {finding.cause}, {finding.reason}, {shop.account_id})
    returning *
    """)))
}

data Filter is http.Query { tire_id: Id<Tires>? }

fn list_failures(
  caller: Caller<Everyone>,
  edit tx: Tx,
  filter: Filter,
  paging: Paging,
) -> Page<Failure> {
  var rows = access.failures(caller)
  if filter.tire_id is some(id) { rows = rows.where("tire_id = {id}") }
  tx.page<Failure>(rows, "id", paging.page())
}
