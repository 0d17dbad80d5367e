// Finds whose token a request has, and their role.
part of access

// In order of rank, since the library knows a role by its number. Reviewers and admins are the
// city's staff, so a handler that takes a `Staff` is for either.
pub type Role = contractor | reviewer | admin
pub Role is Json
pub Role is Row

// The first migration adds this account, which is an admin.
pub const first_admin_id = 1

// Whose token a request has. The hash is none for ADMIN_TOKEN, which isn't stored.
pub type User { pub readonly account_id: Int, token_hash: [u8; 32]? }

fn User.id_text(self) -> Text { "{@account_id}" }

data TokenOwner is Row { id: Int, role: Role }

// The first admin's token is a setting. Every other is stored, as its hash.
pub fn sign_in(request: http.SignInRequest, admin_token: keys.Key) -> auth.SignIn<User> {
  proof = auth.verify_key("ADMIN_TOKEN", request.bearer(), admin_token) catch e {
    return auth.key_unavailable(e)
  }

  if proof is not none {
    return auth.by_proof_lookup_with_id(
      proof,
      _ => :found(User { account_id: first_admin_id, token_hash: none }, Int(Role.admin)),
      user => user.id_text(),
    )
  }

  auth.by_hash_with_id(request.bearer(), find_by_token, user => user.id_text())
}

fn find_by_token(take hash: [u8; 32]) -> auth.LookupResult<User> {
  owner = Accounts.whole().find_by_token<TokenOwner>("token_hash", hash) else return :unknown
  :found(User { account_id: owner.id, token_hash: hash }, Int(owner.role))
}
