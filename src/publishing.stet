// Brings the site's folder up to date, and leaves alone whatever else the cook keeps there.
import io
import ./pages { Page }

// A page's name is taken by a file that this command didn't write.
pub data InTheWay { name: Text }

// Each page ends with this. It has the page's name, so a copy that she has made is hers.
fn signature(name: Str) -> Text {
  "<!-- recipe-pages wrote {name.percent_encode()}, and may replace or remove it. -->\n"
}

// Whether a file that's in the folder is a page from an earlier run.
fn is_ours(folder: io.Folder, name: Str) -> Bool {
  if not name.ends_with(".html") { return false }
  if folder.stat(name) is not some(stat) or stat.kind != :file { return false }
  folder.read(name).ends_with(signature(name))
}

pub fn publish(path: Path, pages: [Page]) {
  // **Her own files are safe.**
  claim before io.Folder.remove(_, removed, _) { is_ours(name: removed) returned true }
  claim before io.Folder.save(_, saved, _, _, _) { is_ours(name: saved) returned true }
  claim never uses files except [
    files.read,
    io.Folder.open_or_create,
    io.Folder.lock,
    io.Folder.save_new,
    io.Folder.save,
    io.Folder.remove,
  ]

  folder = io.Folder.open_or_create(path)
  _lock = folder.lock()
  existing = Set.of(folder.list_names())
  for page in pages {
    if existing.has(page.name) and not is_ours(folder, page.name) {
      fail InTheWay { name: page.name }
    }
  }

  // These go first, so that a withheld size is gone even if a page can't be written.
  wanted = Set.of(pages.map(page => page.name))
  for name in existing {
    if not wanted.has(name) and is_ours(folder, name) { folder.remove(name) }
  }

  for page in pages {
    html = page.html + signature(page.name)
    if not is_ours(folder, page.name) {
      folder.save_new(page.name, html)
    } else if folder.read(page.name) != html.bytes {
      folder.save(page.name, html)
    }
  }
}
