// The editor's state. This module knows nothing about the screen or the disk.
import ./buffer { Buffer }

pub type App {
  pub readonly file_name: Text,
  pub buffer: Buffer,
  // What the file held when it was opened.
  pub readonly saved_text: Text,
}

pub fn App.new(file_name: Str, text: Str) -> App {
  App { file_name, buffer: Buffer.new(text), saved_text: text }
}

pub fn App.has_unsaved_edits(self) -> Bool { @buffer.text != @saved_text }
