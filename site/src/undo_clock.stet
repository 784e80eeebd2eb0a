import ../../share/shown_week { UndoTime }

// Ends a workout's ten minutes on time, even if there's no news from the server.
pub helper undo_clock(sent: UndoTime) {
  var has_run_out = false
  pub live time: UndoTime = if @has_run_out { :over } else { sent }

  task run_out {
    restart on sent

    :running(_, left) = sent else return
    await sleep(left)
    @has_run_out = true
  }
}
