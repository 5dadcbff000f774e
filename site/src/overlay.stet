// Measures where the page's words and buttons lie over the picture.
//
// It takes two measurements, since they get in the way differently. The bird has to stay clear of
// every word and button, so the camera is given the `clearing`. The nest still shows through words,
// and only the trace's dark panel hides it, so its arrow goes by `share_above_trace`.
import page
import ./camera { Clearing }

// The style sheet gives this element the strip that the words and buttons leave free.
pub fn clearing() -> Clearing {
  strip = page.rect(".clearing") else return Clearing {}
  window = page.rect("main") else return Clearing {}
  height = max(window.height, 1.0)
  Clearing.between(F32(strip.y / height), F32((strip.y + strip.height) / height))
}

// How much of the window's height lies above the trace, which is all of it if there's no trace.
pub fn share_above_trace() -> F32 {
  trace = page.rect("figure") else return 1
  window = page.rect("main") else return 1
  F32(trace.y / max(window.height, 1.0))
}
