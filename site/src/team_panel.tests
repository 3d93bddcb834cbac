fn customer(name: Str, email: Str) -> Person {
  Person {
    id: email,
    name,
    email,
    role: :customer,
    is_invited: false,
    is_disabled: false,
    may_change: true,
  }
}

test "accounts that imitate an address can't crowd it out of the options" {
  imitators = List.filled_by(60, i => customer("bo@example.com", "a{i}@example.com"))
    + List.filled_by(60, i => customer("Bo", "bo@example.com.{i}.example"))
  found = candidates(imitators + [customer("Bo", "bo@example.com")], [], "bo@example.com")
  expect found.size == 50 and found[0].email == "bo@example.com"
  expect found.all(it => it.email.starts_with("bo@example.com"))
}
