test "indentation, line ends and spaces around signs are only spacing" {
  expect squeeze("\t x=f(a,-1) \r") == squeeze("x = f( a, -1 )")
  expect squeeze("int   x") == squeeze("int\tx")
  expect squeeze("f(g(x) )") == squeeze("f(g(x))")
  expect squeeze(" \t") == ""
}

test "a space that parts two words or two signs matters" {
  expect squeeze("not able") != squeeze("notable")
  expect squeeze("é à") != squeeze("éà")
  expect squeeze("a - -b") != squeeze("a--b")
}

test "spaces inside quotes matter" {
  expect squeeze(`split(", ")`) != squeeze(`split(",")`)
  expect squeeze(`say('a  b')`) != squeeze(`say('a b')`)
  expect squeeze(`"a\" , b"`) != squeeze(`"a\",b"`)
  expect squeeze(`f( "a" , "b" )`) == `f("a","b")`
}

test "an apostrophe doesn't open a quote" {
  expect squeeze("// don't  do this ") == squeeze("//don't do this")
}

test "nothing but spaces is ever removed or added" (line: Text) {
  expect squeeze(line).bytes.filter(byte => not byte.is_space())
    == line.bytes.filter(byte => not byte.is_space())
}

test "indenting a line never changes it" (line: Text) {
  expect squeeze("\t  {line} \r") == squeeze(line)
}

test "a long line of escaped quotes doesn't take long" {
  line = `\"`.repeat(400_000)
  expect squeeze(line) == line
}
