// The open thread and its marks, which are worked out from what's saved.
import ../mail/tracing { read_thread }
import ./library

pub live paste: Text = library.open?.paste else ""
pub live thread = read_thread(@paste)
