// Parses the roster, which says who may sign in, and with what authority. README.md describes it.
import error
import server/config
import ./listed_tokens
import ./staff { People, Person, Role }
import ./tokens { min_token_size }
import ./values { Name }

pub type Roster {
  pub readonly tokens: config.Tokens,
  pub readonly people: People,
  pub readonly text_size: Size,
}
  // Each person is under their own name, and has a role that's listed with that name's token.
  claim every name, person in @people {
    person.name == name
      and any role in 0..=19 { person.has_role(role) and @tokens.names_with(role).has(name) }
  }

pub fn parse(text: Str) -> Roster {
  claim never uses files

  tokens = listed_tokens.parse(text)
  check_roles(text)
  var people = Map<Text, Person>()
  for role in 0..=staff.max_role {
    for listed in Set.of(tokens.names_with(role)) {
      name =
        Name.of(listed) else fail invalid("{for_log(listed)} isn't 1 to 32 of a-z, 0-9 and -._")
      if looks_like_token(name) {
        fail invalid("{for_log(name)} is all hex digits, like a token")
      }

      if people.has(name) { fail invalid("{for_log(name)} has two roles") }
      people[name] = Person(name, role)
    }
  }

  Roster { tokens, people, text_size: text.size }
}

// The library allows a billion roles, and can't say which of them its tokens have.
fn check_roles(text: Str) {
  for line in text.lines() {
    [name, role, ..] = line.words().list() else continue
    is_known = role.to_int() is some(number) and Role.of(number) is not none
    if not is_known and not name.starts_with("#") {
      fail invalid("{for_log(name)} has an unknown role")
    }
  }
}

// If a line's name and token are swapped, the name would sign in, and the token would be shown.
fn looks_like_token(name: Str) -> Bool {
  name.size >= min_token_size and name.bytes.all(c => c is '0'..='9' | 'a'..='f')
}

// A long name may be a token that was put in the wrong column.
fn for_log(name: Str) -> Text {
  if name.size < min_token_size { name } else { "a name of {name.size} bytes" }
}

pub fn invalid(take problem: LogLine) -> error.Error { config.invalid("--roster", problem) }
