// The name of an agency, a component, a task or a server. Each has only one spelling, so that two
// agencies can't list the same component as "Login" and "login".
pub type Name = Text where is_name(it), "must be 1 to 64 lower-case letters, digits or hyphens"

fn is_name(text: Str) -> Bool {
  1 <= text.size <= 64 and text.bytes.all(byte => byte is 'a'..='z' | '0'..='9' | '-')
}

expect is_name("license-db-2")
expect not is_name(each("", "Login", "a b", "a/b", "é", "a".repeat(65)))
