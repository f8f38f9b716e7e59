// What an earlier release has saved.
import server/scenarios { write_file }
import ../main { with_project }
import ./driver { disk_contents, final_report, start }
import ./samples { template_list, write_template }

// An earlier release wrote this. It has uses, a warning on line 0, a reminder and a warning that's
// gone.
const old_store = embed "old_store/"

test "a store from an earlier release is read, and left as it was to the byte" with scenarios {
  with_project(() => {
    write_template()
    write_file("a.py", "print(11)\neval(s)\n")
    write_file(
      "list",
      template_list(["a.cc", "b.cc"]) + "a.py:0: No copyright\na.py:1: T201 print\n",
    )
    for (name, bytes) in old_store { write_file(".judged/{name}", bytes) }

    before = disk_contents()
    expect final_report(start("list", "Old line: print(1)"))
      == ["1 to judge, 1 to fix, 2 excused, 0 waiting, 0 gone"]
    expect disk_contents() == before
  })
}
