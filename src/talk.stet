// Handles one connection: it reads each request, and sends the reply.
import error
import net
import server/auth_throttle
import server/config
import server/listener
import server/store
import /share/checksums { Checksum }
import /share/files { File, Kind }
import /share/maps { MapError }
import /share/protocol { Refusal, Reply, Request }
import ./choice { Device }
import ./publishing
import ./soundness
import ./state { database, State }
import ./updates { Update }

pub const options: listener.Options = listener.Options {
  shutdown_timeout: 10s,
  memory_per_connection: 4 * files.block_size,
}

// A refusal closes the connection. The caller may be speaking another protocol, or be about to
// send an upload, and neither may be taken for requests.
pub fn handle_connection(edit connection: listener.Connection, tokens: config.Tokens) {
  var update = Update()
  loop {
    connection.mark_idle()  // A shutdown doesn't wait for a connection that is between requests.
    line = connection.read_line(protocol.max_line_size)
    request = protocol.parse_request(line) else return refuse(edit connection, :bad)
    answer(edit connection, edit update, request, tokens) catch e {
      match e {
        Refusal(reason) => return refuse(edit connection, reason)
        error.Error(failure) => {
          Log.line("can't use the store: {failure}")
          soundness.forget()  // The damage may be new, and to more than one file.
          return refuse(edit connection, :down)
        }
        listener.EndReason(reason) => fail reason
      }
    }
  }
}

fn answer(
  edit connection: listener.Connection,
  edit update: Update,
  request: Request,
  tokens: config.Tokens,
) {
  claim before auth_throttle.verify_token_text(_, given, known) {
    request is :publish(token, _, _) and given == token and identical(known, tokens)
  }

  // An offer is the one that was made for this request.
  claim before Reply.line(reply) {
    if reply is :offer(offer) {
      last Update.offer_for(_, device) returned made
        and made == offer
        and request == :offer(device.image, device.fields, device.can_unpack)
    }
  }

  // An image is only confirmed once it has been saved.
  claim before Reply.line(reply) {
    if reply is :published(checksum) {
      any publishing.publish(image, _, _, _) returned _ { image.checksum == checksum }
    }
  }

  match request {
    :offer(image, fields, can_unpack) => {
      offer = update.offer_for(Device { image, fields, can_unpack })
      connection.send(Reply.offer(offer).line())
    }
    :block(kind, file, index) => send_block(edit connection, kind, file, index)
    :publish(token, image, map) => {
      check_token(connection, token, tokens)
      receive_release(edit connection, image, map)
    }
  }
}

fn send_block(edit connection: listener.Connection, kind: Kind, file: Checksum, index: u32) {
  claim before listener.Connection.send(_, bytes) {
    any State.public_block(_, of_kind, of_file, at) returned some(contents) {
      of_kind == kind and of_file == file and at == index and bytes.ends_with(contents)
    }
  }

  block = store.read_state(database.state(), state => state.public_block(kind, file, index))
    else fail Refusal.missing
  header = Reply.block(u32(block.size), files.block_check(file, index, block))
  connection.send(concat([header.line(), block]))
}

fn check_token(connection: listener.Connection, token: Str, tokens: config.Tokens) {
  match auth_throttle.verify_token_text(connection.socket, token, tokens) {
    :valid(_) => {}
    :invalid => fail Refusal.denied
    :try_later => fail Refusal.busy
  }
}

fn receive_release(edit connection: listener.Connection, image: File, map: File) {
  connection.send(Reply.ready.line())
  image_bytes = connection.read_exact(image.size)
  map_bytes = connection.read_exact(map.size)
  publishing.publish(image, image_bytes, map, map_bytes) catch MapError(mistake) {
    return connection.send(Reply.bad_map(mistake).line())
  }

  soundness.forget()  // Most of those files will never be offered again.
  connection.send(Reply.published(image.checksum).line())
}

fn refuse(edit connection: listener.Connection, reason: Refusal) {
  connection.send(Reply.refused(reason).line())
}

pub fn send_goodbye(socket: net.Conn, reason: listener.EndReason) {
  match reason {
    :full => _ = Net.write(socket, Reply.refused(:busy).line())
    :too_long => _ = Net.write(socket, Reply.refused(:bad).line())
    :draining | :idle | :stopped(_) | :closed | :aborted => {}
  }
}
