// Notices are drawn at the top of the page, where they can't cover the button (style.css). So when
// one comes, the page is scrolled there.
import notices
import widgets/toasts

pub fn warn(notice: Str) {
  toasts.show(notice, kind: :warning, duration: 10s)
  Window.scroll_to("shop")
}

pub view Warnings() {
  // Stet draws these by itself, as when a score or a setting can't be saved.
  live notice_count = notices.all.size

  task show_new_notice {
    run while @notice_count > 0
    restart on @notice_count

    Window.scroll_to("shop")
  }

  <toasts.ToastList class={if @notice_count > 0 { "after-notice" } else { "" }}/>
}
