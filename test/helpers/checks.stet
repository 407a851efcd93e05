// Fails a script, saying what was wrong.

pub data Wrong { problem: Text }

pub fn check(problem: Str, is_right: Bool) {
  if not is_right { fail Wrong { problem } }
}

pub fn check_count(problem: Str, count: Int, least: Int, most: Int) {
  Console.print("{problem}: {count}")
  check("{problem}: {count}, which isn't from {least} to {most}", least <= count <= most)
}
