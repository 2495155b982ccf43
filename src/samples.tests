// Patches, and parts of them, that the tests of several modules use.

pub fn without_prefixes(patch: Str) -> Text { patch.replace("a/", "").replace("b/", "") }

pub const return_two = "@@ -1,4 +1,4 @@\n int f(void)\n \{\n-\treturn 1;\n+\treturn 2;\n }\n"
