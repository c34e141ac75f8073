import ./kinds { Patterns }
import ./samples { requests_of }
import ./traffic { Visit }

fn drawing_of(rows: Str) -> Text {
  visit = Visit { visitor: "ann", requests: requests_of(rows) }
  lines(hunts.hunts_in(visit, 30m, Patterns {})[0]).join("\n")
}

test "the way to the success stays on the left, even if a side branch is longer" {
  rows = "0 /old 404; 5 /search 200 /old; 8 /bins 200 /search; 9 /a 200 /search; 10 /b 200 /a;"
    + "11 /c 500 /a; 12 /d 200 /b; 13 /unrelated 200; 1000 /bins.pdf 200 /bins"
  expect drawing_of(rows) == """
       0s  /old (missing)
       5s  /search (search)
       9s  ├─ /a
      11s  │  ├─ /c (status 500)
      10s  │  /b
      12s  │  /d
       8s  /bins
    1000s  /bins.pdf (downloaded)
    """
}

test "back steps and forms are named" {
  rows = "0 / 200; 1 /pets 200 /; 10 /old 404 /pets; 15 /cats 200 /pets; 20 /pets 304 /;"
    + "25 /dogs 200 /pets; 1010 POST /submit 303 /dogs"
  expect drawing_of(rows) == """
       0s  /old (missing)
       5s  ├─ back to /pets, then /cats
      10s  back to /pets
      15s  /dogs
    1000s  POST /submit (form completed)
    """
}
