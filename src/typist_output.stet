// What the router prints: hearing it, stopping at its errors, and showing the engineer its row.
part of typist

pub fn Typist.hear(edit self, output: [u8], now: MonotonicTime) {
  // An error puts the typist to rest, and nothing that the router prints sets it to work again.
  claim if @has_new_error(old self) or old @is_resting() { @is_resting() }
  claim @has_same_place(old self) and @pace == old @pace and @last_output_at == now

  // It fails the line that was pending, and is the reason that a paste stops for.
  claim if @has_new_error(old self) and old @is_line_pending {
    any at in old @events.size..@events.size { @events[at] is :rejected(_) }
  }

  claim if @has_new_error(old self) { not @is_line_pending }
  claim if @has_new_error(old self) and old @is_pasting() { @stop?.reason is some(:error(_)) }

  @last_output_at = now
  @has_reply = true
  for heard in @screen.hear(output) {
    invariant if @has_new_error(old self) {
      @is_resting() and not @is_line_pending and (@stop is none or @stop?.reason is some(:error(_)))
    } else {
      @is_line_pending == old @is_line_pending and @stop == old @stop and @activity == old @activity
    }

    invariant every at in old @events.size..@events.size {
      match @events[at] {
        :heard(_) => true
        :rejected(line) => old @pending_line() == line and @has_new_error(old self)
        :stopped(stop) =>
          stop.next == @next and stop.pending == old @pending_line() and @is_resting()
        else => false
      }
    }

    @events.push(:heard(heard))
    match heard {
      :error(text) => @heed_error(text)
      :output(text) => {
        if format.any_fits(@profile.text_openers, text) {
          if @is_line_pending { @is_in_text = true }
          @end_command()
        }

        @waits.note_output()

        // A command goes on after its question, but a log message may be what ended that row.
        if @profile.value.asks(text) {
          @waits.note_running_command(now)
        } else if @is_line_pending and now > @last_progress_at {
          @last_progress_at = now
        }
      }
      :log(_) => {}
    }
  }
}

// Whatever has been typed is left where it is, since even an erase key needs the engineer's say.
fn Typist.heed_error(edit self, text: [u8]) {
  if @is_line_pending { @events.push(:rejected(@last_entered)) }

  // An error is the first thing to know about a paste that had stopped for something else.
  if @is_pasting() or (@stop is some(stop) and stop.reason is not :error(_)) {
    _ = @halt(:error(text))
  }

  @activity = :resting
  @end_pending_line()
}

// If the router doesn't end the error's line, it's ended here.
fn Typist.await_end_of_error(edit self, now: MonotonicTime) -> Move {
  if @await_silence(@profile.echo_timeout(), now) is some(wait) { return wait }
  @hear("\n", now)
  :wait(0s)
}

// The engineer hears of each line when it ends, but a prompt or a question doesn't end its line.
fn Typist.show_row(edit self, now: MonotonicTime, wait_left: Duration) -> Move {
  proved require @is_resting()

  if wait_out(@profile.settle_time(), now - @last_output_at) is some(wait) { return wait }
  if @cut_keys() is some(keys) { return @stop_at_cut(keys) }

  // The paste may have stopped, or been given up, before its last Enter had a reply.
  if @is_line_pending and @has_reply_to_enter() {
    if @screen.sight() is :prompt(_) or @screen.shows_late_keys() { return @accept_line() }
  }

  row = @screen.row()
  if @has_reply and not row.is_blank() and row.text != @shown_row {
    @shown_row = row.text
    @events.push(:shown(row.text))
  }

  if wait_left < forever { :wait(wait_left) } else { :rest }
}

pub fn Typist.show_row_again(edit self) { @shown_row = [] }
