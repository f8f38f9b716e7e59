// Projects that the tests in several of these files start from.
import server/scenarios { CommandResult, write_file }
import ../helpers { sample_list }
import ../main { with_project }
import ./driver { found, judge_by }

pub fn write_sample(sources: [(Text, Text)]) {
  for (path, source) in sources { write_file(path, source) }
  write_file("list", sample_list(sources))
}

pub const a_text = "print(1)\nx = eval(s)\nprint(2)\n"
pub const b_text = "print(3)\n"

// Starts after a run that has judged the four warnings of src/a.py and src/b.py.
pub fn with_verdicts(scene: fn()) {
  with_project(() => {
    write_sample([("src/a.py", a_text), ("src/b.py", b_text)])
    judge_by("fewe", "4 of 4 judged")
    scene()
  })
}

const unused_in_header = "h.h:2:7: warning: unused variable ‘unused’ [-Wunused-variable]"

pub const int_use = "#include \"h.h\"\nint f() \{ return half(1); }\n"

// Writes a template in h.h, and a use of it in each of a.cc and b.cc.
pub fn write_template() {
  write_file("h.h", "template <class T> int half(T x) \{\n  int unused;\n  return x / 2;\n}\n")
  write_file("a.cc", int_use)
  write_file("b.cc", "#include \"h.h\"\nint g() \{ return half(1L); }\n")
}

// What g++ prints for these files, which use the template in h.h.
pub fn template_list(paths: [Str]) -> Text {
  paths
    .map(path => """
      In file included from {path}:1:
      h.h: In instantiation of ‘int half(T) [with T = {if path == "b.cc" { "long " } else { "" }}int]’:
      {path}:2:22:   required from here
      {unused_in_header}
          2 |   int unused;
            |       ^~~~~~

      """)
    .join("")
}

pub fn found_template_use(path: Str) -> CommandResult {
  found(["{unused_in_header} (used at {path}:2:22)"])
}

// Starts after a run that has excused the template's use in a.cc, and marked that in b.cc to fix.
pub fn with_judged_template(scene: fn()) {
  with_project(() => {
    write_template()
    write_file("list", template_list(["a.cc", "b.cc"]))
    judge_by("ef", "2 of 2 judged")
    scene()
  })
}
