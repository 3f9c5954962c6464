// A name with something added, such as a firm's, confirms no family.
import ./helpers { apart, grouped, merged, paid_by, to }
import ./samples { Few }
import ../scenes { Form }

fn in_one_suite(names: [Str]) -> List<Form> {
  names.map(name => to(name, "12 MG Road", "Suite 200"))
}

test "colleagues and roommates aren't taken for a family" {
  (ann, bo) = each(
    ("Ann Rao, Acme Ltd", "Bo Shah, Acme Ltd"),
    ("Ann Rao (Acme)", "Bo Shah (Acme)"),
    ("Ann Rao c/o Warden", "Bo Shah c/o Warden"),
    ("Ann Rao", "Bo Shah C/O Rao"),
  )

  expect grouped(in_one_suite([ann, bo])) == ["0 1 different_names"]
}

expect grouped(in_one_suite(["Ann Rao", "Dr. Bo Rao"])) == merged
expect grouped(in_one_suite(["Wang Wei", "Li Wei"])) == merged  // README.md gives this limit.

test "one name with anything added sends a whole family to a reviewer" (
  before: Text,
  after: Text,
  ahead: Few,
  behind: Few,
) {
  sign = each(",", "(", ")", "c/o", "C/O", "c/O", "，", "（", "℅")
  added = "{before.first_bytes(80)} {sign} {after.first_bytes(80)} Rao"
  names = List.filled(ahead + 1, copy "Ann Rao") + List.filled(behind, copy "Bo Rao")
  var family = names.map(name => to(name, "12 MG Road", "Suite 200"))
  family.insert(each(0, ahead + 1), to(added, "12 MG Road", "Suite 200"))
  everyone = List.filled_by(family.size, at => "{at}").join(" ")
  expect grouped(family) == ["{everyone} different_names"]
}

test "no other punctuation keeps a family from being merged" (drawn: Text) {
  plain = drawn.bytes.filter(b => b.is_letter() or b is ' ' | '.' | '-' | '\'' | '&' | '[' | ';')
  name = "{plain.utf8_lossy().first_bytes(80)} {each("", "Co", "S/O", "C.O.")} Rao"
  expect grouped(in_one_suite(["Ann Rao", name])) == merged
}

test "a firm's name changes only a group that its address would confirm" {
  ann = to("Ann Rao, Acme Ltd", "12 MG Road", "Suite 200")
  bo = to("Bo Shah, Acme Ltd", "12 MG Road", "Suite 200")
  expect grouped([paid_by("x", ann), paid_by("x", bo)]) == merged
  expect grouped([ann, Form { ..bo, unit: "Suite 300" }]) == apart
  expect grouped([ann, Form { ..bo, street: "12 Gandhi Road" }]) == ["0 1 several_addresses"]
  expect grouped([Form { ..ann, unit: "" }, Form { ..bo, unit: "" }]) == ["0 1 shared_building"]
  expect grouped(List.filled(9, ann)) == ["0 1 2 3 4 5 6 7 8 crowded_unit"]
}
