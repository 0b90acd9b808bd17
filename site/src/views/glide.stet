// Whether the page is still gliding after a flick. press.stet says what that does to a touch.

pub live is_gliding = coast.running

// Every flick begins with the browser canceling a touch, which a busy page hears of before it hears
// of any scrolling. Until the first one, there's no need to listen.
task watch_scrolling {
  await Window.wait_for(["pointercancel"])
  loop {
    coast()
    await Window.wait_for(["scroll", "pointercancel"])
  }
}

// Scrolling is reported once a frame, so on a slow device only a frame can show that it's over.
action coast() {
  restart if running

  await sleep(100ms)
  _ = await Window.next_frame()
}
