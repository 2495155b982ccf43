test "a patch is a rearrangement if each file gets back what it loses" {
  names = "--- a/f\n+++ b/f\n"
  (hunks, expected) = each(
    ("@@ -1 +1 @@\n-  a\n+\ta\n", true),
    ("@@ -1,2 +0,0 @@\n-a\n-b\n@@ -9 +7,3 @@\n+b\n c\n+a\n", true),
    ("@@ -1 +1 @@\n-a\n+ a\n", false),
    ("@@ -1 +1,2 @@\n-a\n+a\n+a\n", false),
    ("@@ -1 +0,0 @@\n-a\n--- a/g\n+++ b/g\n@@ -0,0 +1 @@\n+a\n", false),
    ("@@ -1 +1 @@\n-a\n", false),
    ("", false),
  )

  expect is_rearrangement(names + hunks) == expected
}
