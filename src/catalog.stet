// What the agencies list about the portal.
import ./names { Name }

pub const max_components = 1_000

pub type ServerCount = Int where 0 <= it <= 1_000
pub type Release = Text where it.char_count() <= 100

// A group of servers that do the same job. It can lose `spare` of them and still do it. `release`
// is the agency's own label for what's deployed there.
pub data Component { agency: Name, servers: ServerCount, spare: ServerCount, release: Release }
  where spare < servers
