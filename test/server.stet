// Starts the built server for a script, and talks to it.
import exec
import io
import net
import settings
import streams
import tasks

pub type Server { process: exec.Child, port: net.Port }

// Where a server that keeps its log writes its standard error.
const log_file: Path = "server.log"

pub fn Server.start(keeps_log: Bool = false) -> Server {
  program = Env.get("PROGRAM") else panic("PROGRAM isn't set")
  port = settings.port("PORT") else panic("PORT isn't set")
  command = exec.any_program(program, ["--listen", "127.0.0.1:{port}"])
  error: exec.Stdio = if keeps_log { :file(log_file, :truncate) } else { :inherit }
  :started(process) =
    exec.start(command, exec.Start { output: :pipe, error }) else panic("the server didn't start")
  if Exec.stream(process, :output)?.next() is none { panic("the server didn't start") }
  Server { process, port }
}

pub fn Server.stop(self) {
  verify(exec.stop(@process, :term, 20s) is :exited(0), "the server stops cleanly")
}

// What the latest server that kept its log has said of the plain search.
pub fn plain_search_log() -> List<Text> {
  io.read_text(log_file).lines().filter(line => line.contains("plain")).map(line => Text(line))
}

pub fn verify_fast_search() {
  verify(plain_search_log().is_empty(), "nothing is said of the plain search")
}

// Runs a scene on a fresh server, whose networks all have to keep the fast search.
pub fn with_fast_server<E>(scene: fn(Server) fails E) {
  running = Server.start(keeps_log: true)
  scene(running)
  running.stop()
  verify_fast_search()
}

// The most memory that the server has had so far, in megabytes. Only Linux tells us.
pub fn Server.peak_memory(self) -> Int? {
  status = io.read_text(
    "/proc/{Exec.pid(@process)}/status"
  ) catch io.Error { reason: :missing, .. } {
    return none
  }

  line = try status.lines().first_where(it => it.starts_with("VmHWM:"))
  (try (try line.words().get(1)).to_int()) / 1024
}

pub type Client { socket: net.Conn, lines: streams.LineReader }

pub fn Server.connect(self) -> Client {
  Client { socket: net.connect("127.0.0.1", @port), lines: streams.LineReader.new(64 << 20) }
}

pub fn Client.send(self, text: Str) { @socket.add(text.bytes) }

pub fn Client.stop_sending(self) { Net.shutdown(@socket) }

pub fn Client.receive(edit self) -> Text? {
  if @socket.next_line(edit @lines) { @lines.line().utf8_lossy() } else { none }
}

pub fn Client.line(edit self) -> Text { @receive() else panic("the server closed the connection") }

pub fn Client.ask(edit self, text: Str) -> Text {
  @send(text)
  @line()
}

// Reads some lines while it sends, since the server takes little from a client that isn't reading.
pub fn Client.exchange(edit self, text: Str, line_count: Size) -> List<Text> {
  tasks.all(
    () => List.filled_by(line_count, _ => {
      verify(@socket.next_line(edit @lines), "the connection stays open")
      @lines.line().utf8_lossy()
    }),
    () => @socket.add(text.bytes),
  ).0
}

pub fn verify(holds: Bool, what: Str) {
  if not holds { panic("expected that {what}") }
}
