// Diffs as git printed them.

pub const edit_with_context = """
  diff --git a/a.c b/a.c
  index 71ac1b5..b48aa94 100644
  --- a/a.c
  +++ b/a.c
  @@ -1,7 +1,8 @@
   a
  -b
  +B
   c
   d
  +new
   e
   f
   g
  """

pub const two_edits = """
  diff --git a/n.c b/n.c
  index 9ed40b4..54d55bf 100644
  --- a/n.c
  +++ b/n.c
  @@ -2 +2,2 @@ one
  -two
  \\ No newline at end of file
  +two
  +three
  \\ No newline at end of file
  diff --git a/q.sql b/q.sql
  index 2608262..01a1f8f 100644
  --- a/q.sql
  +++ b/q.sql
  @@ -1,3 +1,2 @@
  --- x
  --- y
  +++ z
   select 1
  """

pub const edited_rename = """
  diff --git a/x b/y "b/z \\"é\\""
  old mode 100644
  new mode 100755
  similarity index 99%
  rename from x b/y
  rename to "z \\"é\\""
  index d1ffddd..4a9adab
  --- a/x b/y\t
  +++ "b/z \\"é\\""\t
  @@ -101,0 +102 @@
  +1
  """

pub const file_to_link = """
  diff --git a/x b/x
  deleted file mode 100644
  index 587be6b..0000000
  --- a/x
  +++ /dev/null
  @@ -1 +0,0 @@
  -x
  diff --git a/x b/x
  new file mode 120000
  index 0000000..1910281
  --- /dev/null
  +++ b/x
  @@ -0,0 +1 @@
  +foo
  \\ No newline at end of file
  """
