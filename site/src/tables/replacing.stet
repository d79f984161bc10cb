// Replacing all of the shop's tables at once, by a file or by the typical ones.
import ../asking { ask }
import ../desk
import ../desk/store
import ../rules/shop { Shop }

// Returns false if the answer is no.
pub fn ask_to_replace(shop: Shop, question: Str, accept: Str) -> Bool {
  if not await ask(question, accept, () => cost_of(store.drawer.stamps_lost_to(shop))) {
    return false
  }

  desk.replace_shop(shop)
  true
}

table cost_of(lost: Int) -> Text {
  0    => "No released joint would lose its stamp."
  1    => "1 released joint would lose its stamp."
  else => "{lost} released joints would lose their stamps."
}
