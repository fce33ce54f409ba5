// Starts the built server, and talks to it.
import exec
import net
import server/listener

pub const token = "made-up-token-for-tests"

// The connection stays open until this is dropped.
pub data Client { socket: net.Conn, connection: listener.Connection }

pub fn connect(port: net.Port) -> Client {
  socket = net.connect("127.0.0.1", port)
  connection = listener.wrap_outgoing(socket.id(), 60s)
  Client { socket, connection }
}

pub fn connect_loader(port: net.Port) -> Client {
  var loader = connect(port)
  loader.ask("AUTH {token}", "OK")
  loader
}

pub fn Client.reply_to(edit self, request: Str) -> Text {
  @connection.send("{request}\n")
  var reply = @connection.read_line(4_096).utf8_lossy()
  rows = reply.cut_text(" rows=").1?.cut(' ').0.to_int() else 0
  for _ in 0..rows { reply.add("\n{@connection.read_line(4_096).utf8_lossy()}") }
  reply
}

// Sends a request, and checks that the reply contains this text.
pub fn Client.ask(edit self, request: Str, expected: Str) {
  reply = @reply_to(request)
  if not reply.starts_with("OK") or not reply.contains(expected) {
    panic("{request.first_bytes(60)} got {reply.first_bytes(400)}, and not {expected}")
  }
}

// Returns clients that have each sent this request, as many as the server lets in.
pub fn fill_server(port: net.Port, request: Str) -> List<Client> {
  var crowd = List<Client>()
  for _ in 0..400 {
    var client = connect(port)
    if client.reply_to(request) == "ERR full" { return crowd }
    crowd.push(client)
  }

  panic("the server never filled up")
}

// The election has to be in big.json.
pub fn start_server(
  port: net.Port,
  settings: List<exec.EnvVar> = [],
  flags: List<Text> = [],
  open_files: Int? = none,
) -> exec.Child {
  program = Env.get("PROGRAM") else panic("PROGRAM isn't set")
  required: List<Text> = ["--listen", "127.0.0.1:{port}", "--election", "big.json"]
  command = exec.any_program(program, required + flags)
  loaders = exec.EnvVar { name: "LOADERS", value: "desk:made-up-token-for-tests" }
  :started(server) = exec.start(command, exec.Start {
    output: :pipe,
    error: :inherit,
    settings: [loaders] + settings,
    limits: if open_files is some(most) {
      [exec.ResourceLimit { resource: :files, soft: most, hard: most }]
    } else {
      []
    },
  }) else panic("the server didn't start")

  if Exec.stream(server, :output)?.next() is none { panic("the server didn't start") }
  server
}
