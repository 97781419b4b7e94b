// What `count` and `find` print.
import server/scenarios { run_command, write_file }
import ../main { change, output, refusal, with_store }

test "a count includes overlapping matches, and only in current transcriptions" with scenarios {
  with_store(() => {
    expect output("count ana") == "0\n"
    change("add a b")
    expect output("count ana") == "3\n"
    change("add --replace new/a")
    expect output("count ana") == "2\n"
    change("remove a")
    expect output("count ana") == "1\n"
  })
}

test "ignored characters are stripped from both the text and the query" with scenarios {
  with_store(() => {
    change("add b")
    expect output("count band") == "1\n"
    expect output("count b\u{180C}and") == "1\n"
    for query in ["''", "\u{180B}"] {
      for command in ["count", "spellings"] {
        expect run_command("db {command} {query}")
          == refusal("the query needs a character that the table doesn't ignore")
      }
    }
  })
}

test "matches from several segments are merged into pages" with scenarios {
  with_store(() => {
    expect output("find ana") == "no matches\n"
    change("add b")
    change("add a")
    expect output("find an --context 2 --page-size 3")
      == "a:1:4\tan\tan\ta\n"
        + "b:1:6\tn\u{180B}d\tan\ta\n"
        + "a:1:2\tb\tan\tan\n"
        + "page 1 of 2, 4 matches\n"
    expect output("find an --page 2 --page-size 3")
      == "b:1:2\tb\tan\u{180B}\tdana\n" + "page 2 of 2, 4 matches\n"
  })
}

test "a page's numbers may be huge, but not too small" with scenarios {
  with_store(() => {
    change("add a")
    huge = 1 << 56
    expect output("find b --page-size {huge} --context {huge}")
      == "a:1:1\t\tb\tanana\npage 1 of 1, 1 match\n"
    expect output("find b --page-size {huge} --page {huge}") == "page {huge} of 1, 1 match\n"
    for option in ["--page 0", "--page-size 0", "--context -1"] {
      expect run_command("db find b {option}").exit_code == 2
    }
  })
}

test "a page can be printed as JSON" with scenarios {
  with_store(() => {
    write_file("lines", "one\ntwo")
    change("add lines")
    expect output("find w --json")
      == `{"total":1,"number":1,"page_count":1,"hits":[{"manuscript":"lines","passage":`
        + `{"line":2,"column":2,"before":"one\nt","matched":"w","after":"o"}}]}`
        + "\n"
  })
}

test "merging leaves one segment, and the same results" with scenarios {
  with_store(() => {
    change("add a b")
    change("add --replace new/a")
    before = output("find a")
    change("merge")
    expect output("list") == "a\t6\t3\nb\t10\t3\n"
    expect output("find a") == before
  })
}

test "a revision's matches take their place among the others, before a merge and after it"
    with scenarios {
  with_store(() => {
    write_file("b", "ᠠᠨᠠ ᠠᠨᠠ ᠠᠨᠠ")
    write_file("c", "ᠠᠰᠠᠨᠠ")
    change("add c b")
    revised = "ᠮᠠᠨᠠᠨ\u{180E}ᠠ\r\nᠠᠨ"
    write_file("revised/b", revised)
    write_file("a", "ᠠ\nᠠᠨᠠ")
    change("add --replace revised/b a")
    expect output("list") == "a\t13\t2\nb\t29\t2\nc\t15\t1\n"

    // These two tie, and go by name, though c's segment is the older.
    expect output("find ᠠᠨᠠ --context 1 --page-size 2 --json")
      == `{"total":4,"number":1,"page_count":2,"hits":[{"manuscript":"a","passage":`
        + `{"line":2,"column":1,"before":"\n","matched":"ᠠᠨᠠ","after":""}},`
        + `{"manuscript":"c","passage":`
        + `{"line":1,"column":3,"before":"ᠰ","matched":"ᠠᠨᠠ","after":""}}]}`
        + "\n"

    change("merge")
    expect output("find ᠠᠨᠠ --context 1")
      == "a:2:1\t\\n\tᠠᠨᠠ\t\n"
        + "c:1:3\tᠰ\tᠠᠨᠠ\t\n"
        + "b:1:4\tᠨ\tᠠᠨ\u{180E}ᠠ\t\\r\n"
        + "b:1:2\tᠮ\tᠠᠨᠠ\tᠨ\u{180E}\n"
        + "page 1 of 1, 4 matches\n"
    expect output("show b") == revised
  })
}
