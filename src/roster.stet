// Who may sign in, and with what authority. README.md describes the file.
import error
import io
import system
import server/config
import ./tokens { min_token_size }
import ./values { Level, Name }

// A role in the file is the person's authority level, or 0 for none, plus this for a supervisor.
const supervisor_role = 10

pub type Role = Int where 0 <= it <= supervisor_role + values.max_level

// An inspector is anyone who has an authority. Other modules can't make up a Person or promote one.
pub type Person {
  pub readonly name: Name,
  pub readonly authority: Level?,
  pub readonly is_supervisor: Bool,
}

// This is README.md's table of roles.
spec fn Person.has_role(self, role: Int) -> Bool {
  match role {
    0 => not @is_supervisor and @authority is none
    1..=9 => not @is_supervisor and @authority is some(level) and level == role
    10 => @is_supervisor and @authority is none
    11..=19 => @is_supervisor and @authority is some(level) and level == role - 10
    else => false
  }
}

pub fn Person.new(name: Name, role: Role) -> Person {
  claim result.name == name and result.has_role(role)

  Person {
    name,
    authority: Level.of(role % supervisor_role),
    is_supervisor: role >= supervisor_role,
  }
}

// Everyone on the roster, by name.
pub type People = Map<Text, Person>

pub type Roster { pub readonly tokens: config.Tokens, pub readonly people: People }
  // Each person is under their own name, and has a role that's listed with that name's token.
  claim every name, person in @people {
    person.name == name
      and any role in 0..=19 { person.has_role(role) and @tokens.names_with(role).has(name) }
  }

pub fn read_text(file: Path) -> Text {
  io.read_text(file) catch problem { fail invalid("{problem}") }
}

// Answers every read with this text. The library only takes tokens from a file, but they have to
// come from the text that's checked here. By a second read, a file may differ and a pipe is empty.
data AlreadyRead { text: Text }

AlreadyRead is Fs {
  forward begin,
    write,
    list,
    list_with_stat,
    stat_path,
    prefetch,
    mkdir,
    mkdir_above,
    rename,
    remove

  fn read(self, _at: system.At, max_bytes: Int) -> Fs.read {
    if @text.size <= max_bytes { :ok(copy @text.bytes) } else { :failed(:too_large) }
  }
}

pub fn parse(file: Path, text: Str) -> Roster {
  claim never uses files

  tokens = with Fs = AlreadyRead { text } { config.tokens_from_file(file) }
  check_roles(text)
  var people = Map<Text, Person>()
  for role in 0..=supervisor_role + values.max_level {
    for listed in Set.of(tokens.names_with(role)) {
      name =
        Name.of(listed) else fail invalid("{for_log(listed)} isn't 1 to 32 of a-z, 0-9 and -._")
      if looks_like_token(name) {
        fail invalid("{for_log(name)} is all hex digits, like a token")
      }

      if people.has(name) { fail invalid("{for_log(name)} has two roles") }
      people[name] = Person(name, role)
    }
  }

  Roster { tokens, people }
}

// The library allows a billion roles, and can't say which of them its tokens have.
fn check_roles(text: Str) {
  for line in text.lines() {
    [name, role, ..] = line.words().list() else continue
    is_known = role.to_int() is some(number) and Role.of(number) is not none
    if not is_known and not name.starts_with("#") {
      fail invalid("{for_log(name)} has an unknown role")
    }
  }
}

// If a line's name and token are swapped, the name would sign in, and the token would be shown.
fn looks_like_token(name: Str) -> Bool {
  name.size >= min_token_size and name.bytes.all(c => c is '0'..='9' | 'a'..='f')
}

// A long name may be a token that was put in the wrong column.
fn for_log(name: Str) -> Text {
  if name.size < min_token_size { name } else { "a name of {name.size} bytes" }
}

pub fn invalid(take problem: LogLine) -> error.Error { config.invalid("--roster", problem) }
