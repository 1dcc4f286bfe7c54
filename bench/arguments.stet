// Reads a benchmark's arguments, which are all counts.

pub type BadArguments { expected: Text }

BadArguments is Shown {
  fn text(self) -> Text { "expected {@expected}" }
}

// Returns a count for each of the names, which are only for the message if that fails.
pub fn counts(names: [Str], least: Int = 1) -> List<Int> fails BadArguments {
  usage = BadArguments { expected: names.map(name => "{name} (at least {least})").join(" and ") }
  given = Env.args().map(argument => argument.to_int() else fail usage)
  if given.size != names.size or given.any(count => count < least) { fail usage }
  given
}

pub fn table_count(least: Int = 1) -> Int fails BadArguments {
  counts(["the number of tables"], least)[0]
}
