// Which of the panels that come and go at the viewer's wish are showing.

pub var is_hint_shown = true
pub var is_log_open = false
pub var is_guide_open = false

// The hint goes for good at the viewer's first order.
pub fn hide_hint() { @is_hint_shown = false }

pub fn toggle_log() { @is_log_open = not @is_log_open }

pub fn open_guide() { @is_guide_open = true }
pub fn close_guide() { @is_guide_open = false }
