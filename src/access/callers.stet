// The callers that may write, and the check on what a caller is shown.
part of access

// A token can be revoked after its request has signed in, so each caller that may write looks it up
// again, in the write's own transaction.
fn check_token(edit tx: Tx, caller: SignedIn<User>) {
  hash = caller.id.token_hash else return
  own = Accounts.readable(caller.owner())
  if tx.one<Int>("select id from {own} where token_hash = {hash}") is none {
    fail error.new(401, code: "token_revoked")
  }
}

// Someone who keeps the accounts and the city's records.
pub check Admin { staff: Staff<User> }

pub Admin is verbs.Caller<User> {
  checks = ["admin"]
  role = Int(Role.admin)
  fn admit(take by: Staff<User>, _given: (), edit tx: Tx) -> Admin {
    check_token(edit tx, http.caller_of_staff(by))
    Admin { staff: by }
  }
}

// Any of the city's staff, deciding on a survey.
pub check Reviewer { pub readonly staff: Staff<User> }

pub Reviewer is verbs.Caller<User> {
  checks = ["reviewer"]
  fn admit(take by: Staff<User>, _given: (), edit tx: Tx) -> Reviewer {
    check_token(edit tx, http.caller_of_staff(by))
    Reviewer { staff: by }
  }
}

pub fn Reviewer.account_id(self) -> Int { @staff.id.account_id }

// The city's staff don't count, so nobody can review their own work.
pub check Contractor { caller: SignedIn<User> }

pub Contractor is verbs.Caller<User> {
  checks = ["contractor"]
  fn admit(take by: SignedIn<User>, _given: (), edit tx: Tx) -> Contractor {
    if by.role != Int(Role.contractor) { fail error.forbidden("only a contractor may do that") }
    check_token(edit tx, by)
    Contractor { caller: by }
  }
}

// The city may see anyone's surveys and earnings, and a contractor only their own.
pub spec fn may_see(user: MaybeStaff<User>, contractor_id: Int) -> Bool {
  user.staff is not none or user.caller.id.account_id == contractor_id
}

// A proof can't see which rows a statement returns, so a handler checks each before it's shown. A
// mistake in a join or a filter then fails the request, and leaks nothing.
pub fn check_visible(user: MaybeStaff<User>, contractor_id: Int) {
  claim succeeds == may_see(user, contractor_id)

  if user.staff is none and user.caller.id.account_id != contractor_id {
    fail error.new(500, "a statement returned another contractor's row")
  }
}
