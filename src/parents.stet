// A screen's parents have to be registered when they're named. A trail would pass over a misspelled
// one, and nobody might notice.
import error
import server/db { Tx }
import ./access
import ./quotas { Parents }

// `field` is where the request has them.
pub fn check_registered(edit tx: Tx, child: Str, parents: Parents, field: Str) {
  others = tx.all<Text>(
    "select name from {access.all_screens()} where name = any({parents}) and name <> {child}"
  )
  check_among(others, parents, field)
}

pub fn check_among(registered: [Text], parents: [Text], field: Str) {
  claim succeeds == every parent in parents { registered.has(parent) }

  if parents.find_where(parent => not registered.has(parent)) is some(at) {
    refusal = error.new(422, "a parent has to be another registered screen", code: "unknown_parent")
    fail error.with_field(refusal, "{field}[{at}]")
  }
}
