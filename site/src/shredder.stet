// Shredding, which erases every round and name that this browser has, in every tab.
import ./cabinet
import ./grapevine
import ./old_name

pub fn shred() {
  grapevine.tell(:shredded(cabinet.ids()))
  cabinet.erase_all()
  old_name.erase()
}
