// Signing out erases the timer and the list of sessions to review, so it goes through here.
import widgets/dialog
import ./spare
import ./timer
import ./waiting

pub fn count_sessions() -> Int {
  await until not waiting.is_loading
  waiting.sessions.size + Int(timer.is_running)
}

pub fn sign_out() {
  count = await count_sessions()
  if count == 0
      or await dialog.confirm(
        "{count.with_noun("timed session", "timed sessions")} would be lost. Sign out anyway?",
        detail: "Signing out erases the timer and the To review list from this device.",
        accept: "Sign out and erase",
        is_destructive: true,
      ) {
    spare.erase()

    // This holds with no network, and even if the tab is closed meanwhile.
    Server.sign_out("/")
  }
}
