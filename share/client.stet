// A caller's side of a connection to the server.
import error
import net
import settings
import system
import server/listener
import ./protocol { Reply, Request }

// The server may have other patches to make before it can answer.
const timeout = 2m

// The connection only borrows the socket, which is closed when the Client is dropped.
pub unique type Client { socket: net.Conn, connection: listener.Connection }

pub fn connect(server: settings.Peer) -> Client {
  socket = net.connect(server.host, server.port)
  connection = listener.wrap_outgoing(socket.id(), timeout)
  Client { socket, connection }
}

pub fn Client.ask(edit self, request: Request) -> Reply {
  @send(request.line())
  @read_reply()
}

pub fn Client.send(edit self, bytes: [u8]) {
  @connection.send(bytes) catch reason { fail lost(reason) }
}

// Fails if the server has refused.
pub fn Client.read_reply(edit self) -> Reply {
  line = @connection.read_line(protocol.max_line_size) catch reason { fail lost(reason) }
  reply = protocol.parse_reply(line) else fail unexpected_reply()
  if reply is :refused(reason) {
    fail error.other("the server refused: {system.unquoted_line(reason.explanation)}")
  }

  reply
}

pub fn Client.read_bytes(edit self, size: u32) -> List<u8> {
  @connection.read_exact(size) catch reason { fail lost(reason) }
}

pub fn unexpected_reply() -> error.Error { error.other("the server's reply makes no sense") }

fn lost(reason: listener.EndReason) -> error.Error {
  match reason {
    :idle => error.other("the server didn't answer in time, so try again")
    :too_long => unexpected_reply()
    :closed | :aborted | :full | :draining | :stopped(_) =>
      error.other("the connection was lost, so try again")
  }
}
