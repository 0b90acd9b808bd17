// Whether the page is gliding. A touch that lands then may only mean to stop it, so a button leaves
// that one to the browser, which sends a click only if it's a press.

pub live is_gliding = coast.running

// A browser cancels a touch when it takes it over to scroll, which a busy page hears of sooner.
task watch_scrolling {
  loop {
    await Window.wait_for(["scroll", "pointercancel"])
    coast()
  }
}

// Scrolling is reported once a frame, so on a slow device only a frame can show that it's over.
action coast() {
  restart if running

  await sleep(100ms)
  _ = await Window.next_frame()
}
