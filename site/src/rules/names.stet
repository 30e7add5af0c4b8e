import unicode

// Two people or systems with one name couldn't be told apart on a call sheet.
pub fn name_problem(name: Str, taken: [Text]) -> Text? {
  if unicode.trim(name).is_empty() { return "Enter a name." }
  same = try taken.first_where(other => unicode.name_key(other) == unicode.name_key(name))
  "{same} is already on the list."
}

expect name_problem(" ", []) == "Enter a name."
expect name_problem(" JOÃO ", ["João"]) == "João is already on the list."
expect name_problem("Joana", ["João"]) is none
