// The uses of a macro, an inlined function or a template, in lists as gcc prints them.
import server/scenarios { CommandResult, remove_file, write_file }
import ../main { with_project }
import ./driver { found, judge_by, nothing_found, press, print, report_of_a_run, start }
import ./samples { found_template_use, int_use, template_list, with_judged_template }

const less = "#define LESS(a, b) ((a) < (b))\n"
const signedness = "1:25: warning: comparison of integer expressions of different signedness"

fn comparison(function: Str) -> Text {
  "#include \"m.h\"\nint {function}(int i, unsigned n) \{ return LESS(i, n); }\n"
}

// Writes the list that gcc gives for these uses of the header's macro.
fn list_uses(header: Str, places: [Str]) {
  write_file(
    "list",
    places
      .map(place => "{header}:{signedness}\n{place}: note: in expansion of macro ‘LESS’\n")
      .join(""),
  )
}

fn found_use(header: Str, place: Str) -> CommandResult {
  found(["{header}:{signedness} (used at {place})"])
}

const past_the_end =
  "a.c:1:46: warning: array subscript 4 is outside array bounds of ‘int[4]’ [-Warray-bounds]"

// What gcc prints for a bad call of `put` on this line.
fn inlined_call(caller: Str, line: Int) -> Text {
  """
    In function ‘put’,
        inlined from ‘{caller}’ at a.c:{line}:16:
    {past_the_end}
        1 | static inline void put(int *p, int i) \{ p[i] = 1; }
          |                                         ~~~~~^~~
    a.c: In function ‘{caller}’:
    a.c:2:5: note: at offset 16 into object ‘a’ of size 16

    """
}

const unused = "a.cc:2:7: warning: unused variable ‘unused’ [-Wunused-variable]"
const spare = "a.cc:3:7: warning: unused variable ‘spare’ [-Wunused-variable]"

fn instantiation(argument: Str, line: Int) -> Text {
  """
    a.cc: In instantiation of ‘int half(T) [with T = {argument}]’:
    a.cc:{line}:22:   required from here
    {unused}
        2 |   int unused;
          |       ^~~~~~
    {spare}

    """
}

test "a macro's uses keep their verdicts when a file with no warnings is renamed" with scenarios {
  with_project(() => {
    write_file("m.h", less)
    write_file("a.c", comparison("f"))
    write_file("b.c", comparison("g"))
    list_uses("m.h", ["a.c:2:35", "b.c:2:35"])
    judge_by("ef", "2 of 2 judged")

    remove_file("a.c")
    write_file("z.c", comparison("f"))
    list_uses("m.h", ["b.c:2:35", "z.c:2:35"])
    for _ in 0..2 {
      expect print("excused") == found_use("m.h", "z.c:2:35")
      expect print("fix") == found_use("m.h", "b.c:2:35")
      expect report_of_a_run() == ["0 to judge, 1 to fix, 1 excused, 0 waiting, 0 gone"]
    }
  })
}

test "a macro's uses keep their verdicts when their folder is renamed" with scenarios {
  with_project(() => {
    for folder in ["src", "lib"] {
      write_file(
        "{folder}/util.h",
        less + "static inline int fits(int n, unsigned cap) \{ return LESS(n, cap); }\n",
      )
      write_file(
        "{folder}/main.c",
        "#include \"util.h\"\nint check(int i, unsigned len) \{ return LESS(i, len); }\n",
      )
      list_uses("{folder}/util.h", ["{folder}/util.h:2:54", "{folder}/main.c:2:41"])
      if folder == "src" {
        judge_by("fe", "2 of 2 judged")
        for path in ["src/util.h", "src/main.c"] { remove_file(path) }
      }
    }

    expect print("fix") == found_use("lib/util.h", "lib/main.c:2:41")
    expect print("excused") == found_use("lib/util.h", "lib/util.h:2:54")
  })
}

test "a template's uses keep their verdicts when one's file is renamed" with scenarios {
  with_judged_template(() => {
    remove_file("a.cc")
    write_file("z.cc", int_use)
    write_file("list", template_list(["b.cc", "z.cc"]))
    expect report_of_a_run() == ["0 to judge, 1 to fix, 1 excused, 0 waiting, 0 gone"]
    expect print("excused") == found_template_use("z.cc")
    expect print("fix") == found_template_use("b.cc")
  })
}

test "a new call of an inlined function isn't covered by the excuse for an old one" with scenarios {
  with_project(() => {
    one_call = """
      static inline void put(int *p, int i) \{ p[i] = 1; }
      int a[4], b[4];
      void f(void) \{ put(a, 4); }

      """
    write_file("a.c", one_call)
    write_file("list", inlined_call("f", 3))
    judge_by("e", "1 of 1 judged")
    write_file("list", inlined_call("f", 3).repeat(2))
    expect print("queue") == nothing_found

    write_file("a.c", one_call + "void g(void) \{ put(b, 4); }\n")
    write_file("list", inlined_call("f", 3) + inlined_call("g", 4))
    expect print("queue")
      == found(["{past_the_end} (used at a.c:3:16)", "{past_the_end} (used at a.c:4:16)"])
    press(start("list", "q quit"), "E", "Nothing to judge as a set: 2 left out")
  })
}

test "a new use of a template has each of its warnings asked about again" with scenarios {
  with_project(() => {
    one_use = """
      template <class T> int half(T x) \{
        int unused;
        int spare;
        return x / 2;
      }
      int f() \{ return half(1); }

      """
    write_file("a.cc", one_use)
    write_file("list", instantiation("int", 6))
    expect print("queue") == found(["{unused} (used at a.cc:6:22)", "{spare} (used at a.cc:6:22)"])
    judge_by("ee", "2 of 2 judged")

    write_file("a.cc", one_use + "int g() \{ return half(1L); }\n")
    write_file("list", instantiation("int", 6) + instantiation("long int", 7))
    expect report_of_a_run() == ["4 to judge, 0 to fix, 0 excused, 0 waiting, 0 gone"]
  })
}
