// Has the library take its tokens from a text, though it only knows how to read them from a file.
// They have to come from the very text that roster.stet checks, since by a second read a file may
// differ, and a pipe is empty.
import system
import server/config

// The library needs a path, which is never opened. Any new one would count as something that the
// program reaches, so this is one that's in package.stet already.
const unopened_path: Path = "data"

pub fn parse(text: Str) -> config.Tokens {
  with Fs = AlreadyRead { text } { config.tokens_from_file(unopened_path) }
}

// Answers every read with this text, whatever file it asks for.
data AlreadyRead { text: Text }

AlreadyRead is Fs {
  forward begin,
    write,
    list,
    list_with_stat,
    stat_path,
    prefetch,
    mkdir,
    mkdir_above,
    rename,
    remove

  fn read(self, _at: system.At, max_bytes: Int) -> Fs.read {
    if @text.size <= max_bytes { :ok(copy @text.bytes) } else { :failed(:too_large) }
  }
}
