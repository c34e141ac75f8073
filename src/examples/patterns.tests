// How patterns are spelled and matched.
import server/scenarios
import ../main { run, with_tool }
import ../samples { three_visitors }

test "a logo in a folder of downloads isn't what visitors were looking for" with scenarios {
  log = three_visitors("0 /old 404; 0 /media/logo.png 200 /old; 9 /media/41 200 /old")
  with_tool(() => {
    expect run(log, "--download /media/*").stdout.contains("/old -> /media/41\n")
  })
}

test "a pattern may be written as the address bar shows it" with scenarios {
  log = three_visitors("0 /old 404; 9 /M%C4%81ori/41 200 /old")
  with_tool(() => {
    expect run(log, "--download /Māori/*").stdout.contains("/old -> /M%C4%81ori/41\n")
  })
}

test "--answer is spelled and matched as the other patterns are" with scenarios {
  log = three_visitors("0 /old 404; 9 /M%C4%81ori?page=2 200 /old")
  with_tool(() => {
    expect run(log, "--answer /Māori").stdout.contains("/old -> /M%C4%81ori?page=2\n")
    expect run(log, "--answer /M --answer *=2") == run(log)
  })
}
