// The codes with which people join. The instructor who was handed one is its holder, and could use
// it themselves. The library doesn't know of holders, so it would accept a code that's canceled
// here.
import error
import sha256
import client/new_token { NewToken }
import server/account { Password }
import server/auth
import server/db { Tx }
import server/http { Request, Response, Staff }
import server/members { Member }
import server/members_sql { Accounts }
import server/password_reset
import ./access

// Invites someone who has no password, which ends any earlier code of theirs.
pub fn issue(
  edit tx: Tx,
  holder: Staff<Text>,
  name: Str,
  accounts: Accounts,
) -> (Member, NewToken) {
  code = auth.new_token()
  member = password_reset.invite_by_hand(edit tx, name, code, members.as_staff(holder), accounts)
  tx.execute("""
    insert into {access.codes_to_edit(holder)} (member_id, hash, holder_id)
    values ({member.id}, {code.hash[..]}, {holder.id})
    on conflict (member_id) do update
    set hash = excluded.hash, holder_id = excluded.holder_id, is_canceled = false
    """)
  (member, code)
}

// This is one statement, so that nobody can put off their own reset by inviting thousands.
pub fn cancel_held_by(edit tx: Tx, instructor: Staff<Text>, holder_id: Str) {
  tx.execute(
    "update {access.codes_to_edit(instructor)} set is_canceled = true where holder_id = {holder_id}"
  )
}

// Sets the password of whoever the code is for. A canceled one is refused as a guess is.
pub fn redeem(request: Request, code: Str, password: Password, accounts: Accounts) -> Response {
  // This comes first, or the library's refusal of a poor password would show that it knows the
  // code.
  refuse_if(db.one<Bool>("select is_canceled from {access.code_with(sha256.sha256(code))}"))

  password_reset.finish(request, code, password, accounts, (tx, member) => {
    // The holder may have been reset since. The row's lock puts that before this, or after it.
    refuse_if(tx.execute_one<Bool>("delete from {access.code_for(member)} returning is_canceled"))
    http.empty(204)
  })
}

// A code has no row if it's a guess, has been used or replaced, or is older than the table.
fn refuse_if(is_canceled: Bool?) {
  if is_canceled == some(true) { fail error.forbidden("bad_code", code: "bad_code") }
}
