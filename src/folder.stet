// A session's folder, which has its socket. Only the shared account may use it.
import error
import file_details
import io
import net
import sockets
import unix

// Makes the folder if it's missing, and reserves it for one session until the lock is dropped.
pub fn reserve(folder: Path) -> io.Lock {
  if file_details.metadata(folder, follow: true) is some(found) {
    if found.user != Process.user() or (found.mode & 0o077) != 0 {
      fail error.other("other users have access to that folder. Name a new or private one")
    }
  }

  io.make_private_folders(folder)
  io.lock("{folder}/", 0s) catch io.Error { reason: :busy, .. } {
    fail error.other("a session is already running in that folder")
  }
}

pub fn wait_until_free(folder: Path) { _lock = io.lock("{folder}/", 10s) }

pub fn listen(folder: Path) -> net.Conn { net.listen_at("{folder}/socket") }

pub fn connect(folder: Path) -> net.Conn {
  connection = net.connect_at("{folder}/socket") catch error.Error { cause: :down, .. } {
    fail error.other("no session is running in that folder")
  }

  if not is_same_user(connection) { fail error.other("that session belongs to another user") }
  connection
}

pub fn is_same_user(connection: net.Conn) -> Bool {
  Sockets.peer_credentials(connection) is :known(peer) and peer.user == Process.user()
}
