// Which of a show's two dialogs are open. The question before a reveal is Stet's own dialog.

pub var is_help_open = false
pub var is_repertoire_open = false

pub fn open_help() { @is_help_open = true }
pub fn close_help() { @is_help_open = false }

pub fn open_repertoire() { @is_repertoire_open = true }
pub fn close_repertoire() { @is_repertoire_open = false }
