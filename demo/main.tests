import system { FakeLog, FakeStdout }

test "the old view keeps the blog, and the new one has only the last drafts" {
  var stdout = FakeStdout.new()
  code = with Console = edit stdout, Log = FakeLog.new() { main() }
  expect code == 0
  expect stdout.out.utf8_lossy() == """
    The view from before the import
      carbon tax: 1 found
        #1 A blog says that a carbon tax never works
    A new view
      carbon tax: 500 found
        #1000 Checked: study 1000 on carbon tax
        #1001 Checked: study 1001 on carbon tax
      draft: 2 found
        #1499 Draft: study 1499 on carbon tax
        #2499 Draft: study 2499 on nuclear power
      blog: 0 found

    """
}
