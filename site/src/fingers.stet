// Tells a touch by one finger, which may play a card, from a touch by several, which may not.
import browser

// Whether the latest touch has had two fingers down together, anywhere on the screen. It stays true
// until a finger lands alone, which is after they've all lifted.
pub var are_several = false

// Pointer events can't count fingers, since they stop once the browser begins to scroll or zoom.
pub fn watch() {
  window.on_touchstart(event => @are_several = event.touches.size > 1, passive: true)
}
