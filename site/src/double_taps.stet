// A resolution can move another Resolve button under the teacher's finger. So a screen disables all
// of them for a second, and a slow double tap counts once.
pub helper resolve_pause() {
  pub live is_on = pause.running

  action pause() {
    restart if running

    await sleep(1s)
  }

  // The screen changes when `resolve` is answered, and may do so even if that's a refusal.
  pub fn after<E>(resolve: fn() fails E) {
    on_exit(() => pause())
    await resolve()
  }
}
