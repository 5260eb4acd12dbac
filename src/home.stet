// The daemon's folder, and who may use what's in it.
import error
import file_details
import io
import net
import sockets
import unix

pub data Home { path: Path }

pub fn Home.orders_socket(self) -> Path { "{@path}/orders.sock" }
pub fn Home.services_socket(self) -> Path { "{@path}/services.sock" }
pub fn Home.cases(self) -> Path { "{@path}/cases" }

// Makes the folder, and keeps other daemons out of it until the lock is dropped.
pub fn Home.take_over(self) -> io.Lock {
  {
    file_details.make_folder(@path, 0o755)
    file_details.chmod(@path, 0o755)  // A strict umask would keep the groups from the sockets.
  } catch io.Error { reason: :exists, .. } {}

  // Whoever can write here could put a socket of their own in place of the daemon's.
  details = file_details.metadata_of(io.Folder.open_to_read(@path))
  if details.user != Process.user() or (details.mode & 0o022) != 0 {
    fail error.other("{@path.display()} must be this user's, and nobody else may write to it")
  }

  io.lock("{@path}/lock", 0s) catch io.Error { reason: :busy, .. } {
    fail error.other("another daemon is using {@path.display()}")
  }
}

// Only this user may connect, and `group` if there is one. That's set before the socket listens, so
// nobody else can get in first.
pub fn listen(path: Path, group: Int?) -> net.Conn {
  socket = match Sockets.open(:local) {
    :ok(opened) => opened
    :failed(cause) => fail cannot("open", path, cause)
  }

  if Sockets.bind(socket, net.socket_at(path), 0) is :failed(cause) {
    fail cannot("make", path, cause)
  }

  mode = if group is none { 0o600 } else { 0o660 }
  if Sockets.set_permissions(socket, mode, none, group) is :failed(cause) {
    fail cannot("set the permissions of", path, cause)
  }

  if Sockets.listen(socket, 1024) is :failed(cause) { fail cannot("listen on", path, cause) }
  socket
}

fn cannot(action: LogLine, path: Path, cause: sockets.SocketError) -> error.Error {
  error.other("can't {action} the socket {path.display()}: {cause}")
}
