// Replacing all of the shop's tables at once, by a file or by the typical ones.
import widgets/dialog
import ../desk
import ../desk/store
import ../rules/shop { Shop }

// Returns false if the answer is no. Should another tab change how many stamps would be lost while
// the question is open, it's asked again.
pub fn ask_to_replace(shop: Shop, question: Str, accept: Str) -> Bool {
  loop {
    lost = store.drawer.stamps_lost_to(shop)
    if not await dialog.confirm(
      question,
      detail: cost_of(lost),
      accept: accept,
      is_destructive: true,
    ) {
      return false
    }

    if store.drawer.stamps_lost_to(shop) == lost {
      desk.replace_shop(shop)
      return true
    }
  }
}

table cost_of(lost: Int) -> Text {
  0    => "No released joint would lose its stamp."
  1    => "1 released joint would lose its stamp."
  else => "{lost} released joints would lose their stamps."
}
