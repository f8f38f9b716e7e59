fn matches_message(text: Str, message: Str) -> Bool { Filter(text).matches("src/a.py", message) }

test matches_message {
  "", "T201 print found"             => true
  "  ", "T201 print found"           => true
  "t201", "T201 print found"         => true
  " FOUND  rin ", "T201 print found" => true
  "print eval", "T201 print found"   => false
  "print\tfound", "T201 print found" => false
  "a.py", "T201 print found"         => false
  "É", "é"                           => false
  "É", "É"                           => true
  "!PRINT", "T201 print found"       => false
  "!eval", "T201 print found"        => true
  "t201 in:src", "T201 print found"  => true
  "t201 !in:src", "T201 print found" => false
  "!", "stop"                        => false
  "!", "stop!"                       => true
  "!!", "stop!"                      => false
  "!!x", "x"                         => true
  "!!x", "!x"                        => false
  "in:", "bad"                       => false
  "in:", "used IN: f"                => true
  "!in:", "bad"                      => true
  "!in:", "used in: f"               => false
  "IN:src", "bad"                    => false
}

fn matches_path(text: Str, path: Str) -> Bool { Filter(text).matches(path, "in:src") }

test matches_path {
  "in:src", "src/a.py"              => true
  "in:src", "src/deep/a.py"         => true
  "in:src", "src2/c.py"             => false
  "in:src", "lib/src/a.py"          => false
  "in:SRC", "src/a.py"              => false
  "in:Src", "Src/a.py"              => true
  "in:./src/", "src/a.py"           => true
  "in:src/a.py", "src/a.py"         => true
  "in:src/a.py/", "src/a.py"        => true
  "in:src/a.py", "src/a.pyi"        => false
  "in:/src", "src/a.py"             => false
  "in:.ci", ".ci/run"               => true
  "in:.ci", "ci/run"                => false
  "in:.", "a.py"                    => true
  "in:./", "src/a.py"               => true
  "in:/", "src/a.py"                => true
  "!in:.", "a.py"                   => false
  "in:src in:src2", "src/a.py"      => false
  "in:src !in:src/deep", "src/a.py" => true
}
