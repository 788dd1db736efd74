import io

// Opens "s", where the modules' tests keep their files.
pub fn folder() -> io.Folder { io.Folder.open_or_create("s") }
