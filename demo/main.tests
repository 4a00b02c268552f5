import system { FakeLog, FakeStdout }

test "the demo suggests four modules, which pair up at a lower resolution" {
  var stdout = FakeStdout.new()
  code = with Console = edit stdout, Log = FakeLog.new() { main() }
  expect code == 0
  expect stdout.out.utf8_lossy().trim() == """
    Today's folders have a modularity of 0.269.
    These would have 0.632:
      cart, checkout, prices
      payment, refunds, ledger
      login, sessions, passwords
      mail, templates
    At a lower resolution, the levels from finest to coarsest are:
      cart checkout prices | payment refunds ledger | login sessions passwords | mail templates
      cart checkout prices payment refunds ledger | login sessions passwords mail templates
    Tiers nest too, and each has a resolution of its own:
      0.2: cart checkout prices payment refunds ledger | login sessions passwords mail templates
      1: cart checkout prices | payment refunds ledger | login sessions passwords | mail templates
      5: cart prices | checkout | payment | refunds | ledger | login sessions | passwords | mail templates
    """
}
