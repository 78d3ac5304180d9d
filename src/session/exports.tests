// An earlier release may have taken a name that `add` now refuses.
test "a name that XML forbids isn't exported" {
  name = each("a\u{fffe}", "a\u{ffff}", "a\u{1}")
  shot = Shot { name, versions: [Version { grade: cdl.neutral, origin: :added }] }
  expect collection([shot]) fails Unexportable { obstacle: :forbidden_name, .. }
}
