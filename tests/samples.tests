// Diffs in the forms that git prints.

pub const edit_with_context = """
  diff --git a/a.c b/a.c
  index 71ac1b5..b48aa94 100644
  --- a/a.c
  +++ b/a.c
  @@ -1,7 +1,8 @@
   a
  -b
  +B
   c
   d
  +new
   e
   f
   g
  """

pub const two_edits = """
  diff --git a/n.c b/n.c
  index 9ed40b4..54d55bf 100644
  --- a/n.c
  +++ b/n.c
  @@ -2 +2,2 @@ one
  -two
  \\ No newline at end of file
  +two
  +three
  \\ No newline at end of file
  diff --git a/q.sql b/q.sql
  index 2608262..01a1f8f 100644
  --- a/q.sql
  +++ b/q.sql
  @@ -1,3 +1,2 @@
  --- x
  --- y
  +++ z
   select 1
  """

pub const edited_rename = """
  diff --git a/x b/y "b/z \\"é\\""
  old mode 100644
  new mode 100755
  similarity index 99%
  rename from x b/y
  rename to "z \\"é\\""
  index d1ffddd..4a9adab
  --- a/x b/y\t
  +++ "b/z \\"é\\""\t
  @@ -101,0 +102 @@
  +1
  """

pub const file_to_link = """
  diff --git a/x b/x
  deleted file mode 100644
  index 587be6b..0000000
  --- a/x
  +++ /dev/null
  @@ -1 +0,0 @@
  -x
  diff --git a/x b/x
  new file mode 120000
  index 0000000..1910281
  --- /dev/null
  +++ b/x
  @@ -0,0 +1 @@
  +foo
  \\ No newline at end of file
  """

pub const no_hunks = """
  diff --git a/bin.dat b/bin.dat
  index bdc955b..8835708 100644
  Binary files a/bin.dat and b/bin.dat differ
  diff --git "a/caf\\303\\251.c" "b/caf\\303\\251.c"
  new file mode 100644
  index 0000000..e69de29
  diff --git a/src.c b/copy.c
  similarity index 100%
  copy from src.c
  copy to copy.c
  diff --git a/run.sh b/run.sh
  old mode 100644
  new mode 100755
  diff --git a/x b.c b/y b.c
  similarity index 100%
  rename from x b.c
  rename to y b.c
  """

pub const binary_files = """
  diff --git a/x and y b/z
  similarity index 99%
  rename from x and y
  rename to z
  index de83ecd..5384b6e 100644
  Binary files a/x and y and b/z differ
  diff --git a/gone b/gone
  deleted file mode 100644
  index 8fbd332..0000000
  Binary files a/gone and /dev/null differ
  diff --git "a/\\303\\251" "b/\\303\\251"
  new file mode 100644
  index 0000000..f9e371f
  Binary files /dev/null and "b/\\303\\251" differ
  diff --git a/kept b/twin
  similarity index 99%
  copy from kept
  copy to twin
  index de83ecd..5384b6e 100644
  Binary files a/kept and b/twin differ
  """

pub const binary_patch = """
  diff --git a/x b/x
  index de70094f3e371459ba4234a4727e2d64b7dd9f07..682145d92cea46b6467cfb22b50e8e423ee885f3 100644
  GIT binary patch
  literal 2
  JcmZQ50ssJX0CNBU

  literal 2
  JcmZQ51ONbY0CE5T

  """

pub const updated_submodule = """
  diff --git a/lib b/lib
  index 49c7828..d4195ea 160000
  --- a/lib
  +++ b/lib
  @@ -1 +1 @@
  -Subproject commit 49c782827fa826edbd49d5c9a504bee5b78e4321
  +Subproject commit d4195ea85bc8f031d4508ea23cd13e9fd221fa77
  """

pub const dirty_submodule = """
  diff --git a/lib b/lib
  --- a/lib
  +++ b/lib
  @@ -1 +1 @@
  -Subproject commit 49c782827fa826edbd49d5c9a504bee5b78e4321
  +Subproject commit 49c782827fa826edbd49d5c9a504bee5b78e4321-dirty
  """

pub const retargeted_link = """
  diff --git a/z.c b/z.c
  index 83153a2..3b6b673 120000
  --- a/z.c
  +++ b/z.c
  @@ -1 +1 @@
  -v1.c
  \\ No newline at end of file
  +v2.c
  \\ No newline at end of file
  """
