// Starts the built server, and talks to it.
import exec
import io
import net
import server/listener

pub const token = "made-up-token-for-tests"

// The connection stays open until this is dropped.
pub data Client { socket: net.Conn, connection: listener.Connection }

pub fn connect(port: net.Port) -> Client {
  socket = net.connect("127.0.0.1", port)
  connection = listener.wrap_outgoing(socket.id(), 60s)
  Client { socket, connection }
}

pub fn connect_loader(port: net.Port) -> Client {
  var loader = connect(port)
  loader.ask("AUTH {token}", "OK")
  loader
}

pub fn Client.reply_to(edit self, request: Str) -> Text {
  @connection.send("{request}\n")
  var reply = @connection.read_line(4_096).utf8_lossy()
  rows = reply.cut_text(" rows=").1?.cut(' ').0.to_int() else 0
  for _ in 0..rows { reply.add("\n{@connection.read_line(4_096).utf8_lossy()}") }
  reply
}

// Sends a request, and checks that the reply contains this text.
pub fn Client.ask(edit self, request: Str, expected: Str) {
  reply = @reply_to(request)
  if not reply.starts_with("OK") or not reply.contains(expected) {
    panic("{request.first_bytes(60)} got {reply.first_bytes(400)}, and not {expected}")
  }
}

// Returns clients that have each sent this request, as many as the server lets in.
pub fn fill_server(port: net.Port, request: Str) -> List<Client> {
  var crowd = List<Client>()
  for _ in 0..400 {
    var client = connect(port)
    if client.reply_to(request) == "ERR full" { return crowd }
    crowd.push(client)
  }

  panic("the server never filled up")
}

// `election` and `baseline` are the contents of those files. `memory` and `open_files` are limits.
pub fn start_server(
  port: net.Port,
  election: Str,
  baseline: Str? = none,
  data_folder: Str = "data",
  memory: Setting? = none,
  open_files: Int? = none,
) -> exec.Child {
  io.save("election.json", election)
  var flags: List<Text> = [
    "--listen",
    "127.0.0.1:{port}",
    "--election",
    "election.json",
    "--data",
    data_folder,
  ]
  if baseline is some(contents) {
    io.save("baseline.json", contents)
    flags.append(["--baseline", "baseline.json"])
  }

  var settings: List<exec.EnvVar> = [
    exec.EnvVar { name: "LOADERS", value: "desk:made-up-token-for-tests" },
  ]
  if memory is some(value) { settings.push(exec.EnvVar { name: "STET_MEMORY", value }) }

  program = Env.get("PROGRAM") else panic("PROGRAM isn't set")
  command = exec.any_program(program, flags)
  :started(server) = exec.start(command, exec.Start {
    output: :pipe,
    error: :inherit,
    settings,
    limits: if open_files is some(most) {
      [exec.ResourceLimit { resource: :files, soft: most, hard: most }]
    } else {
      []
    },
  }) else panic("the server didn't start")

  if Exec.stream(server, :output)?.next() is none { panic("the server didn't start") }
  server
}

pub fn stop_cleanly(server: exec.Child) {
  if exec.stop(server, :term, 10s) is not :exited(0) { panic("the server didn't stop cleanly") }
}
