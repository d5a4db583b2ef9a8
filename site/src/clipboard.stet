// Copies text, and says whether that worked.
import widgets/toasts

// A test can't make a browser refuse its clipboard, so it provides this port instead.
pub port Copier {
  write(text: Str) within forever -> copied | refused
}

pub data BrowserCopier {}

pub BrowserCopier is Copier {
  fn write(self, text: Str) -> Copier.write {
    if await Clipboard.write(text) { :copied } else { :refused }
  }
}

pub fn put(text: Str, done: Str, refused: Str) {
  if await Copier.write(text) is :copied {
    toasts.show(done, kind: :success)
  } else {
    toasts.show(refused, kind: :error)
  }
}
