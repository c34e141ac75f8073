// Patterns for drawn paths.
import server/scenarios
import ../crowds { Crowd, Errands }
import ../main { run, with_tool }
import ../samples { three_visitors }

fn escaped(name: [u8]) -> Text { name.map(byte => "%{Int(byte).hex(2)}").join("") }

test "any path that's copied from the log works as a pattern" (name: List<u8>) with scenarios {
  path = "/a" + escaped(name)
  (option, rows) = each(
    ("--download", "9 {path} 200 /old"),
    ("--search", "5 / 200 /old; 30 POST {path} 200 /; 40 /bins.pdf 200 /"),
    ("--ignore", "5 / 200 /old; 30 POST {path} 200 /; 40 /bins.pdf 200 /"),
  )
  log = three_visitors("0 /old 404; {rows}")
  with_tool(() => {
    report = run(log, "{option} {path}").stdout
    expect report.contains("/old -> ") and report.count(" (downloaded)\n") == 3
  })
}

table FormPath | shape: Str {
  api          | "/api/*"
  ajax         | "/*/admin-ajax.php"
  json         | "/*.JSON"
  search       | "/search/*"
  document     | "/*.pdf"
}

test "with --form, it doesn't matter where a crowd's forms are sent" (
  errands: Errands,
  name: List<u8>,
  path: FormPath,
) with scenarios {
  log = Crowd(errands).log
  target = path.shape.replace("*", "a" + escaped(name))
  moved = log.replace("POST /submit ", "POST {target} ")
  with_tool(() => {
    expected = run(log, "--trails 0")
    for pattern in [target[..], path.shape, "*"] {
      expect run(moved, "--trails 0 --form /other --form {pattern}") == expected
    }
  })
}
