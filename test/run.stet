// Plays many five-cook nights at once against the built server, over real sockets. Each player
// audits the night from nothing but the text that they're sent.
//
// It runs in an empty folder, with the program's path in PROGRAM and a free port in PORT.
import exec
import net
import settings
import tasks
import server/listener

const markets = 40
const cooks = 5
const rounds = 5
const tray_size = 17

fn main() {
  program = Env.get("PROGRAM") else panic("PROGRAM isn't set")
  port = settings.port("PORT") else panic("PORT isn't set")
  command = exec.any_program(program, ["--listen", "127.0.0.1:{port}"])
  :started(server) = exec.start(command, exec.Start { output: :pipe, error: :inherit })
    else panic("the server didn't start")
  if Exec.stream(server, :output)?.next() is none { panic("the server didn't start") }

  nights = tasks.map_index(markets * cooks, at => play(port, "m{at / cooks}", "cook{at % cooks}"))
  takings = List.filled_by(nights.size, at => audit(nights[at], "cook{at % cooks}"))
  if takings.sum() == 0 { panic("nothing was sold") }
  if exec.stop(server, :term, 10s) is not :exited(0) { panic("the server didn't stop cleanly") }
}

// Takes the first choice that each prompt suggests, and returns every line of the night.
fn play(port: net.Port, market: Str, name: Str) -> List<Text> {
  socket = net.connect("127.0.0.1", port)
  var connection = listener.wrap_outgoing(socket.id(), 60s), lines = List<Text>()
  connection.send("join {market} {name}\n")
  loop {
    line = connection.read_line(1000).utf8_lossy()
    if line.starts_with("! ") { panic("{name} was refused: {line}") }
    if line.starts_with("== The coals die down") { return lines }
    if line.starts_with("{name} sets up") and line.count(",") == cooks - 1 {
      connection.send("start\n")
    } else if line.starts_with("> Lay") {
      connection.send("ready\n")
    } else if line.starts_with("> ") and line.cut_text(": ").1 is some(choices) {
      connection.send("{choices.cut(',').0}\n")
    }

    lines.push(line)
  }
}

// Panics unless the night kept the rules, and returns this cook's takings.
fn audit(lines: [Text], name: Str) -> Int {
  var paid = 0, reported = 0, skewers = 0
  for line in lines {
    words = line.words().list()
    skewers += words.count(word => word.ends_with("'s") and word.starts_with("cook"))
    if words is [cook, total, latest] and cook == name and latest.starts_with("+") {
      reported = number(total)
    }

    // A sale ends like "7-9  6,000  buys cook2's kingfish 8/8".
    [range, price, "buys", seller, _, sides] = words.last_items(6) else continue
    ends = range.split('-').map(number)
    if not sides.split('/').all(side => ends[0] <= number(side) <= ends[1]) {
      panic("a sale was out of range: {line}")
    }

    if seller == "{name}'s" { paid += number(price) }
  }

  if skewers != rounds * tray_size { panic("{skewers} skewers were sold or went to the cats") }
  if reported != paid {
    panic("{name} was paid {paid}, but credited with {reported}")
  }

  paid
}

fn number(text: Str) -> Int {
  text.replace(",", "").to_int() else panic("{text} isn't a number")
}
