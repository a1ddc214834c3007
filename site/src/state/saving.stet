// Where in the browser the board is kept.
import page { StorageArea }

pub const board_key = "fair-turns"

// Only :unsent outlasts a power cut. Earlier versions saved in :local, so their board is copied
// over, once. If there's no room for the copy, it goes on being worked where it is.
pub fn prepare_area() -> StorageArea {
  if Storage.get(:unsent, board_key) is not none { return :unsent }
  earlier = Storage.get(:local, board_key) else return :unsent
  if Storage.set(:unsent, board_key, earlier) { :unsent } else { :local }
}

// A slot keeps text that it couldn't read under this key, from its next save on.
pub fn has_unread_board(area: StorageArea) -> Bool {
  Storage.get(area, "{board_key}.unread") is not none
}
