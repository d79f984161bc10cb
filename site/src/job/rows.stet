// The rows of the job's tables, in the words that the office and the stores read.
import fields
import ../rules/register { Entry, Stage }

pub fn status_of(stage: Stage) -> Text {
  match stage {
    :held => "Held"
    :unsigned => "Unsigned"
    :changed(since) => "Changed since Rev {since}"
    :released(..) => "Released"
  }
}

// A joint from a file may have no mark, and still has to be named.
pub fn shown_mark(mark: Str) -> Text {
  if mark.is_blank() { "No mark" } else { mark }
}

pub data RegisterRow {
  id: Int,
  mark: Text,
  title: Text,
  count: Int,
  bolts: Int,
  status: Text,
  // This is empty unless the joint is released.
  stamp: Text,
}

pub RegisterRow is fields.Fields

pub fn register_row(entry: Entry) -> RegisterRow {
  RegisterRow {
    id: entry.id,
    mark: shown_mark(entry.mark),
    title: entry.title,
    count: entry.count,
    bolts: entry.bolts,
    status: status_of(entry.stage),
    stamp: match entry.stage {
      :released(revision, signature) => "Rev {revision} · {signature.by} · {signature.on}"
      else => ""
    },
  }
}
