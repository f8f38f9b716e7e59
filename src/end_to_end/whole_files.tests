// Warnings on line 0, which are about a whole file.
import server/scenarios { remove_file, write_file }
import ../main { with_project }
import ./driver { final_report, found, judge_by, one_excused, press, print, report_of_a_run, start }

test "a warning about a whole file keeps its verdict when the first line changes" with scenarios {
  with_project(() => {
    for top in ["", "#include <b>\n", "#include <c>\n"] {
      write_file("a.cc", "{top}#include <a>\nint x;\n")
      write_file("list", "a.cc:0: No copyright\n")
      if top.is_empty() { judge_by("e", "1 of 1 judged") }
      expect report_of_a_run() == one_excused
    }

    expect print("excused") == found(["a.cc:1: No copyright"])
    press(start("list", "q quit"), "\x1b[C\x1b[C", "> 1 │ #include <c>")
  })
}

test "a warning about a whole file is gone with its file, and returns with another text"
    with scenarios {
  with_project(() => {
    write_file("a.cc", "int x;\n")
    write_file("list", "a.cc:0: No copyright\n")
    judge_by("e", "1 of 1 judged")

    remove_file("a.cc")
    write_file("list", "")
    app = start("list", "Gone 1")
    press(app, "\x1b[C".repeat(4), "It was about the whole file.")
    expect final_report(app) == [
      "Gone (excused): a.cc:1: No copyright",
      "0 to judge, 0 to fix, 0 excused, 0 waiting, 1 gone",
    ]

    write_file("a.cc", "int y;\n")
    write_file("list", "a.cc:0: No copyright\n")
    expect report_of_a_run() == one_excused
  })
}

test "a warning about a whole file follows a rename, and outlasts the one on line 1"
    with scenarios {
  with_project(() => {
    write_file("a.py", "import os\n")
    write_file("list", "a.py:0: No copyright\na.py:1: Unused import\n")
    judge_by("ef", "2 of 2 judged")

    remove_file("a.py")
    list = "lib/b.py:0: No copyright\nlib/b.py:1: Unused import\n"
    write_file("lib/b.py", "import os\n")
    write_file("list", list)
    expect report_of_a_run() == ["0 to judge, 1 to fix, 1 excused, 0 waiting, 0 gone"]

    write_file("lib/b.py", "import re\n")
    write_file("list", list)
    expect report_of_a_run() == ["1 to judge, 0 to fix, 1 excused, 0 waiting, 0 gone"]
    expect print("queue") == found(["lib/b.py:1: Unused import"])
  })
}
