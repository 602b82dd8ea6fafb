// Waiting. Each of these returns a wait for what's left of its time, or none once that has passed,
// so `@await_echo(now) else @erase()` erases only after the wait.
part of typist

fn wait_out(time: Duration, passed: Duration = 0s) -> Move? {
  if passed < time { :wait(time - passed) } else { none }
}

fn Typist.await_silence(self, time: Duration, now: MonotonicTime) -> Move? {
  wait_out(time, @silence(now))
}

fn Typist.await_settling(self, now: MonotonicTime) -> Move? {
  @await_silence(@profile.settle_time(), now)
}

// Gives the last key's echo its time to come, whatever else is printed meanwhile.
fn Typist.await_echo(self, now: MonotonicTime) -> Move? {
  wait_out(@profile.echo_timeout(), now - @last_key_at)
}

// Any output restarts this, so the time that a log message takes is never held against the echo.
fn Typist.silence(self, now: MonotonicTime) -> Duration { now - max(@last_key_at, @last_output_at) }
