// How far apart the lamps are, and the curtain call that moves them.

pub var spread_percent = 100

pub fn spread(percent: Int) {
  curtain_call.stop()
  @spread_percent = percent
}

// The lamps close until the wall shows one jumbled row, and then part to show the three words.
pub action curtain_call() {
  restart if running

  await sleep(500ms)
  @spread_percent = 0
  await sleep(1700ms)
  @spread_percent = 100
}

// Lamps that the player has slid are left where they are.
pub fn cut_curtain_call_short() {
  if curtain_call.running { spread(100) }
}
