// Lists that leave out warnings which are still there.
import server/scenarios { remove_file, write_file }
import ../main { with_project }
import ./driver {
  final_report, found, judge_by, nothing_found, press, print, report_of_a_run, start,
}
import ./samples {
  a_text, found_template_use, template_list, with_judged_template, with_verdicts, write_sample,
}

const first_eval = "a.py:1:5: S307 eval"
const second_eval = "a.py:1:15: S307 eval"

// Starts after a run that has excused the first of two repeats, and one whose list had neither.
fn after_short_list(scene: fn()) {
  with_project(() => {
    write_file("a.py", "x = eval(a) + eval(b)\n")
    write_file("list", "{first_eval}\n{second_eval}\n")
    judge_by("e", "1 of 2 judged")
    write_file("list", "")
    expect report_of_a_run().last() == "0 to judge, 0 to fix, 0 excused, 0 waiting, 2 gone"
    scene()
  })
}

test "a repeat keeps its excuse through a short list, though the other isn't judged"
    with scenarios {
  after_short_list(() => {
    write_file("list", "{first_eval}\n{second_eval}\n")
    expect report_of_a_run() == ["1 to judge, 0 to fix, 1 excused, 0 waiting, 0 gone"]
    expect print("queue") == found([second_eval])
  })
}

test "a repeat that returns alone doesn't get the other's excuse" with scenarios {
  after_short_list(() => {
    write_file("list", second_eval)
    expect print("queue") == found([second_eval])
    app = start("list", "Ambiguous: this may be a warning that was excused")
    press(app, "E", "Nothing to judge as a set: 1 left out")
    expect final_report(app) == ["1 to judge, 0 to fix, 0 excused, 0 waiting, 0 gone"]
  })
}

test "an altered warning keeps its reminder through a run that finds its file missing"
    with scenarios {
  with_verdicts(() => {
    write_sample([("src/a.py", a_text), ("src/b.py", "print(33)\n")])
    _ = report_of_a_run()
    remove_file("src/b.py")
    write_sample([("src/a.py", a_text)])
    _ = report_of_a_run()
    write_sample([("src/a.py", a_text), (each("src/b.py", "src/c.py"), "print(33)\n")])
    press(start("list", "Old line: print(3)"), "E", "Nothing to judge as a set: 1 left out")
  })
}

test "a list with only some uses costs their verdicts on the screen, but not with --print"
    with scenarios {
  with_judged_template(() => {
    (short, whole) = (template_list(["b.cc"]), template_list(["a.cc", "b.cc"]))
    write_file("list", short)
    expect print("queue") == found_template_use("b.cc")
    write_file("list", whole)
    expect print("queue") == nothing_found

    write_file("list", short)
    _ = report_of_a_run()
    write_file("list", whole)
    app = start("list", "q quit")
    press(app, "E", "Nothing to judge as a set: 2 left out")
    expect final_report(app) == ["2 to judge, 0 to fix, 0 excused, 0 waiting, 0 gone"]
  })
}
