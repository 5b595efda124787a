// Whether the server has room to save a checklist or a ruling.
//
// A full store refuses a change that adds data, but takes one that doesn't, and whether a checklist
// adds any depends on hidden records. So every save is refused before the store gets that full.
import unix { FileInfo }
import server/config

// This covers the saves that are under way, and the store's own reserve.
const min_free_disk = 16 << 20

pub type Shortage = memory | disk

// `data` is the folder that holds the checklists and rulings. Memory is short from 70% of its
// limit, and the store begins to refuse at 75%.
pub fn shortage(data: Path) -> Shortage? {
  if not config.has_memory_for_growth() { return :memory }
  :ok(space) = FileInfo.disk_space(data) else return :disk

  // A file system with no size, such as ramfs, gives 0 for both.
  if space.total > 0 and space.available < min_free_disk { :disk } else { none }
}
