// The editor's state. This module knows nothing about the screen or the disk.
import ./buffer { Buffer }

pub type App { pub readonly file_name: Text, pub buffer: Buffer }

pub fn App.new(file_name: Str, text: Str) -> App { App { file_name, buffer: Buffer.new(text) } }
