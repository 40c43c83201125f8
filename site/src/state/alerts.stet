// The notices that pop up during a watch.
import widgets/toasts

// Only a toast with a button can be taken down, by stopping whatever waits on it.
pub action raise(text: Text, kind: toasts.Kind) {
  overlap if running

  _ = await toasts.show_with_button(text, "Dismiss", kind: kind, duration: 5s)
}

pub fn clear() { raise.stop() }
