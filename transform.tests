test "each curve is measured from the limit that's opposite its tail" {
  expect Transform.identity.apply(5.0, 1.0, 14.0) == 5.0
  expect Transform.root.apply(5.0, 1.0, 14.0) == 2.0
  expect Transform.mirrored_root.apply(5.0, 1.0, 14.0) == -3.0
  expect Transform.log(3.0).apply(5.0, 1.0, 14.0).is_near(7.0.ln(), 1e-14)
  expect Transform.mirrored_log(3.0).apply(5.0, 1.0, 14.0).is_near(-(12.0.ln()), 1e-14)
}

test "only the identity suits limits whose distance overflows" {
  expect Transform.identity.suits(-1e308, 1e308)
  expect not Transform.root.suits(-1e308, 1e308)
  expect not Transform.log(1e308).suits(0.0, 1e308)
  expect Transform.log(1.0).suits(0.0, 1e308)
}

test "each curve can be undone" {
  transform = each(Transform.identity, :root, :mirrored_root, :log(3.0), :mirrored_log(3.0))
  x = each(1.0, 5.0, 14.0)
  expect transform.undo(transform.apply(x, 1.0, 14.0), 1.0, 14.0).is_near(x, 1e-11)
}
