// Curators send machines out on loan, and record their return.
import error
import json { Json }
import sql { Row }
import server/db { Page, Tx }
import server/http { Created }
import server/row
import server/verbs { Verbs }
import ./access { AccountId, Bearer, Curator, LoanId, MachineId }
import ./fields { Name, Paging }
import ./machines
import ./originals

pub fn add_routes(edit router: http.Router<Bearer>) {
  router.read("GET /loans", list_loans)
  router.change("POST /loans", lend)
  router.change("POST /loans/:id/return", record_return)
}

data Loan is Row {
  id: LoanId,
  machine_id: MachineId,
  borrower: Text,
  lent_by: AccountId,
  lent_at: Moment,
  returned_at: Moment?,
  returned_by: AccountId?,  // It's also none for a loan that ended before this was recorded.
}

Loan is Json { writes_null = true }

type Status = out | returned
data Filter is http.Query { machine_id: MachineId?, status: Status? }

fn list_loans(curator: Curator, filter: Filter, paging: Paging) -> Page<Loan> {
  var rows = access.loans_for(curator).read_only()
  if filter.machine_id is some(id) { rows = rows.where("machine_id = {id}") }
  if filter.status is some(status) {
    rows = rows.where(match status {
      :out => "returned_at is null"
      :returned => "returned_at is not null"
    })
  }

  db.page<Loan>(rows, "id", paging.page())
}

data NewLoan is Json { machine_id: MachineId, borrower: Name }

fn lend(curator: Curator, edit tx: Tx, new: NewLoan) -> Created<Loan> {
  machine = machines.find(edit tx, new.machine_id)
  if machine.is_on_loan {
    fail error.conflict("the machine is on loan already", code: "on_loan")
  }

  originals.check_none_missing(edit tx, machine.id)
  Created(row.required(tx.execute_one<Loan>("""
    insert into {access.loans_for(curator)} (machine_id, borrower, lent_by)
    values ({machine.id}, {new.borrower}, {curator.id}) returning *
    """)))
}

fn record_return(curator: Curator, edit tx: Tx, id: LoanId) -> Loan {
  loans = access.loans_for(curator)
  if error.found(tx.find<Loan>(loans, id)).returned_at is not none {
    fail error.conflict("that loan has ended already", code: "loan_ended")
  }

  row.required(tx.execute_one<Loan>("""
    update {loans} set returned_at = now(), returned_by = {curator.id} where id = {id} returning *
    """))
}
