// Who may see what. Handlers look inside private rows only through these functions. A member's
// private rows are for that member alone.
import server/http
import server/private_rows { Private, Reader }
import server/saved_state { Tx }

// Who is asking. The field is private, so that handlers can't read a row themselves.
pub check Viewer { reader: Reader }

// For a route that only reads.
pub fn viewer_for(caller: http.SignedIn<Text>) -> Viewer {
  claim result.reader.owner == caller.id

  Viewer { reader: private_rows.read_as(caller.id) }
}

// For a change. It's the member whom that's made for, which is whom the store's rules are about.
pub fn writer_for(tx: Tx) -> Viewer {
  claim result.reader.owner == tx.user_id

  Viewer { reader: private_rows.read_as(tx.user_id) }
}

pub fn Viewer.id(self) -> Str { @reader.owner }

// Looks inside a row that was found under the viewer's own key.
pub fn Viewer.open<T>(self, stored: Private<T>) -> read T {
  claim stored.owner == @reader.owner

  stored.read(@reader) else panic("a private row is stored under its owner's key")
}

// What `open` returns, for claims. It's none if the row is someone else's.
pub spec fn Viewer.sees<T>(self, stored: Private<T>) -> T? { stored.read(@reader) }
