// The lines that gcc prints around a warning, which look like warnings themselves.
import server/scenarios { write_file }
import ../main { with_project }
import ./driver { final_report, nothing_found, one_excused, press, print, start }

// Writes a file and its list, in which there has to be just one warning to judge.
fn expect_one_question(path: Str, source: Str, list: [Str]) {
  write_file(path, source)
  write_file("list", list.join("\n"))
  app = start("list", "0 of 1 judged")
  press(app, "e", "1 of 1 judged")
  expect final_report(app) == one_excused
  expect print("queue") == nothing_found
}

test "the lines that say how a template was reached aren't warnings" with scenarios {
  with_project(() => {
    source = """
      #include <algorithm>
      #include <vector>
      void order(std::vector<int> &v) \{
        std::sort(v.begin(), v.end(), [](auto a, auto b) \{ int unused; return a < b; });
      }
      """
    expect_one_question("a.cc", source, [
      "a.cc: In instantiation of ‘order(std::vector<int>&)::<lambda(auto:1, auto:2)>’:",
      "/usr/include/c++/12/bits/stl_algo.h:4853:18:   required from ‘void std::sort(_RAIter)’",
      "a.cc:4:12:   required from here",
      "a.cc:4:58: warning: unused variable ‘unused’ [-Wunused-variable]",
    ])
  })
}

test "an excerpt of line 10,002 isn't a warning" with scenarios {
  with_project(() => {
    line = `  const char *start = "09:30:00";`
    expect_one_question("a.c", "\n".repeat(10_000) + "void f(void) \{\n{line}\n}\n", [
      "a.c: In function ‘f’:",
      "a.c:10002:15: warning: unused variable ‘start’ [-Wunused-variable]",
      "10002 | {line}",
      "      |               ^~~~~",
    ])
  })
}
