import ./helpers { entry }

fn link(size: Int, text: Str) -> (Text, Text?) {
  found = entry("lrwxrwxrwx 1 ann staff {size} Jan  5 12:00 {text}")
  expect found.kind == :link
  (found.name, found.link_target)
}

test "a link's name and target keep their spaces" {
  expect link(7, "my link  ->  ../a b") == ("my link ", " ../a b")
}

test "one arrow needs no help from the size" {
  expect link(each(0, 1, 4096), "a -> bc") == ("a", "bc")
}

test "a link needn't show its target" { expect link(1, "a->b") == ("a->b", none) }

test "the size chooses among several arrows" {
  expect link(7, "a -> b -> é") == ("a", "b -> é")
  expect link(2, "a -> b -> é") == ("a -> b", "é")
  expect link(1, "a -> -> b") == ("a ->", "b")
  expect link(4, "a -> -> b") == ("a", "-> b")
}

test "a link is refused if its size fits none of its arrows" {
  expect link(each(0, 1, 3, 4096), "a -> b -> é") fails :ambiguous_link
}

test "a link needs a name" { expect link(1, " -> b") fails :no_name }

test "an arrow on anything else is part of the name" {
  found = entry("{each("-", "d", "p", "s")}rwxrwxrwx 1 ann staff 1 Jan  5 12:00 a -> b")
  expect found.name == "a -> b" and found.link_target is none
}
