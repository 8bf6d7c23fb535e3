// The people on the roster, and what their roles let them do.
import ./values { Level, Name }

// A role is the person's authority level, or 0 for none, plus this for a supervisor.
const supervisor_role = 10
pub const max_role = supervisor_role + values.max_level

pub type Role = Int where 0 <= it <= max_role

// An inspector is anyone who has an authority. Other modules can't make up a Person or promote one.
pub type Person {
  pub readonly name: Name,
  pub readonly authority: Level?,
  pub readonly is_supervisor: Bool,
}

// This is README.md's table of roles.
pub spec fn Person.has_role(self, role: Int) -> Bool {
  match role {
    0 => not @is_supervisor and @authority is none
    1..=9 => not @is_supervisor and @authority is some(level) and level == role
    10 => @is_supervisor and @authority is none
    11..=19 => @is_supervisor and @authority is some(level) and level == role - 10
    else => false
  }
}

pub fn Person.new(name: Name, role: Role) -> Person {
  claim result.name == name and result.has_role(role)

  Person {
    name,
    authority: Level.of(role % supervisor_role),
    is_supervisor: role >= supervisor_role,
  }
}

// Everyone on the roster, by name.
pub type People = Map<Text, Person>
