// Which flags main refuses. The scenes for everything else are in scenes/, by subject.
import server/scenarios { checkpoint, start }
import ./scenes/helpers { arguments, open_count, without_server }

with scenarios

test "limits that would undo each other, and a window of no time, are refused" {
  without_server(() => {
    since = checkpoint()
    start(arguments(each("--busy-above 199", "--window 0s")))
    expect since.exit_codes() == [2]
  })
}

test "--worker-timeout is from 100ms to 5m" {
  without_server(() => {
    (timeout, is_valid) = each(("99ms", false), ("100ms", true), ("5m", true), ("301s", false))
    since = checkpoint()
    start(arguments("--worker-timeout {timeout}"))
    expect if is_valid { open_count() == 1 } else { since.exit_codes() == [2] }
  })
}
