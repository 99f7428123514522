// Shows the news, as toasts in the picture's sky.
import browser
import widgets/toasts { ToastList }
import ../play/news { News }

// Whether any news is on the page.
pub var is_showing = false

// A fourth toast replaces the oldest, unless that's a warning.
pub fn show(piece: News) {
  toasts.show(piece.text, kind: if piece.is_warning { :warning } else { :info }, duration: 9s)
  @is_showing = true
}

pub view NewsList() {
  // A toast goes when its time is up or it's dismissed, and the widget tells nobody of either.
  task watch_list {
    await next_draw()
    list = document.element("div#news")
    MutationObserver(_ => @is_showing = list.child_element_count > 0)
      .observe(list, child_list: true)
  }

  <ToastList id="news"/>
}
